// Where one of a star's series ends and the next begins. Looks on either side that are within the
// star's minutes of each other are compared, as they would be in one series.
import ./magnitude { Magnitude }
import ./series { Look, Series, gap_between, is_in_order }

// The worst conflict between a look in this series and a close one in any other.
pub fn gap_across(series: Series, all_series: [Series]) -> Magnitude {
  claim if is_in_order(series) and all_series.all(other => is_in_order(other)) {
    (result <= 0.3) == agrees_across(series, all_series)
  }

  var worst: Magnitude = 0
  for other in all_series {
    (first, second) = worst_pair(series, other) else continue
    worst = max(worst, gap_between(first, second))
  }

  worst
}

pub spec fn agrees_across(series: Series, all_series: [Series]) -> Bool {
  every other in all_series {
    every first in series.looks {
      every second in other.looks {
        if are_compared(series, other, first, second) {
          not contradicts(first, second) and not contradicts(second, first)
        }
      }
    }
  }
}

pub spec fn are_compared(one: Series, other: Series, first: Look, second: Look) -> Bool {
  one.star == other.star
    and one.looks != other.looks
    and (first.instant - second.instant).abs() <= one.star.repeat_minutes
}

// An estimate is over three tenths brighter than another estimate, or than a limit.
pub spec fn contradicts(one: Look, other: Look) -> Bool {
  one.reading is :estimate(seen) and other.reading.magnitude().units - seen.units > 30
}

// Of the close pairs that have a look from each series, this is the one that conflicts the most. A
// tie goes to the pair whose first look is earliest, and then to the one whose second is.
pub fn worst_pair(one: Series, other: Series) -> (Look, Look)? {
  claim if result is some((first, second)) {
    one.looks.has(first) and other.looks.has(second) and are_compared(one, other, first, second)
  }

  claim if is_in_order(one) and is_in_order(other) {
    every first in one.looks {
      every second in other.looks {
        if are_compared(one, other, first, second) {
          result is some(worst) and gap_between(first, second) <= gap_between(worst.0, worst.1)
        }
      }
    }
  }

  // Most series are too far apart for it to be worth going through their looks.
  minutes = one.star.repeat_minutes
  if other.star != one.star
      or other.start() - one.end() > minutes
      or one.start() - other.end() > minutes {
    return none
  }

  if other.looks == one.looks { return none }

  pairs = one.looks.flat_map(first => {
    close = other.looks.filter(second => (first.instant - second.instant).abs() <= minutes)
    close.map(second => (first, second))
  })

  pairs.min_by(
    ((first, second)) => (-gap_between(first, second).units, first.instant, second.instant)
  )
}
