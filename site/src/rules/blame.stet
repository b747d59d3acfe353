// Finds the single mistakes that would explain why a series disagrees. It supposes each in turn,
// works the estimates out again, and keeps those under which they all agree.
import ./chart { Letter, Spot }
import ./magnitude { Magnitude }
import ./night { Entry }
import ./series { Look, Series, conflict, mismatch, tolerance }
import ./sighting { Reading }

pub type Cause =
  // The unlettered star beside this neighbor was used in its place.
  | lookalike(Letter, Spot)
  // This entry's steps were counted from the wrong end.
  | steps_reversed(Entry)
  // Whatever was used as this neighbor, it had about this magnitude.
  | misjudged(Letter, Magnitude)

pub fn Cause.neighbor(self) -> Letter? {
  match self {
    :lookalike(letter, _) | :misjudged(letter, _) => letter
    :steps_reversed(_) => none
  }
}

pub fn Cause.touches(self, entry: Entry) -> Bool {
  match self {
    :lookalike(letter, _) | :misjudged(letter, _) => entry.seen.sighting.uses(letter)
    :steps_reversed(reversed) => entry.id == reversed.id
  }
}

// The possible causes, with the likeliest first.
pub fn causes_of(series: Series) -> List<Cause> {
  claim every cause in result { explains(cause, series) }
  claim if series.agrees() { result.is_empty() }

  if series.agrees() { return [] }
  var causes = suspects(series).filter(cause => explains(cause, series))
  causes.sort_by(cause => unlikelihood(cause, series))
  causes
}

// There has to be something to hold a cause against: a look that it leaves alone, or looks that
// used different neighbors. If they all used the same two, any narrower gap would make them agree.
fn explains(cause: Cause, series: Series) -> Bool {
  claim if result {
    any look in series.looks { cause.touches(look.entry) }
  }

  claim if result {
    any look in series.looks {
      not cause.touches(look.entry)
        or look.entry.seen.sighting.letters() != series.looks[0].entry.seen.sighting.letters()
    }
  }

  letters = series.looks[0].entry.seen.sighting.letters()
  untouched = witnesses(cause, series)
  untouched < series.looks.size
    and (untouched > 0 or series.looks.any(look => look.entry.seen.sighting.letters() != letters))
    and mismatch_under(cause, series) <= tolerance
}

fn witnesses(cause: Cause, series: Series) -> Int {
  series.looks.count(look => not cause.touches(look.entry))
}

// A lookalike or a reversal has no number to tune, so when one fits, that's better evidence than a
// magnitude that was chosen to fit. Among those, fewer spoiled looks and smaller errors come first.
fn unlikelihood(cause: Cause, series: Series) -> (Int, Int, Int) {
  match cause {
    :lookalike(_, _) | :steps_reversed(_) =>
      (0, scatter_under(cause, series), -witnesses(cause, series))
    :misjudged(letter, seen_as) => (
      1,
      -witnesses(cause, series),
      magnitude.distance(seen_as, series.star.magnitude_of(letter)).units,
    )
  }
}

fn suspects(series: Series) -> List<Cause> {
  var causes = series.looks.map(look => Cause.steps_reversed(look.entry))
  for letter in Letter.all {
    if chart.lookalike(series.star, letter) is some(spot) { causes.push(:lookalike(letter, spot)) }
    causes.push(best_misjudgment(letter, series))
  }

  causes
}

// Tries each tenth within three magnitudes. Nobody would confuse stars that differ by more.
fn best_misjudgment(letter: Letter, series: Series) -> Cause {
  charted = series.star.magnitude_of(letter)
  choices = List.filled_by(61, i => Magnitude.units(charted.units + 10 * (i - 30)))
  best = choices.min_by(
    choice => (
      mismatch_under(:misjudged(letter, choice), series).units,
      magnitude.distance(choice, charted).units,
    )
  )

  :misjudged(letter, best else charted)
}

// A cause that would put a comparison's neighbors out of order can't be right, so it fits worst.
fn mismatch_under(cause: Cause, series: Series) -> Magnitude {
  readings = series.looks.filter_map(look => reading_under(cause, look))
  if readings.size == series.looks.size { mismatch(readings) } else { 20 }
}

// Two causes may leave the same worst conflict, so they're ranked by all that they leave.
fn scatter_under(cause: Cause, series: Series) -> Int {
  readings = series.looks.filter_map(look => reading_under(cause, look))
  readings.sum(one => readings.sum(other => conflict(one, other).units))
}

// What a look would have read without the mistake.
pub fn reading_under(cause: Cause, look: Look) -> Reading? {
  if not cause.touches(look.entry) { return look.reading }

  star = look.entry.seen.star
  match look.entry.seen.sighting {
    :fainter_than(letter) => Reading.limit(magnitude_under(cause, star, letter))
    :between(comparison) => {
      brighter = magnitude_under(cause, star, comparison.brighter)
      fainter = magnitude_under(cause, star, comparison.fainter)
      if brighter >= fainter { return none }
      steps = if cause is :steps_reversed(_) {
        comparison.steps.swapped()
      } else {
        comparison.steps
      }

      Reading.estimate(magnitude.interpolate(brighter, fainter, steps))
    }
  }
}

fn magnitude_under(cause: Cause, star: chart.Star, letter: Letter) -> Magnitude {
  match cause {
    :lookalike(mistaken, spot) if mistaken == letter => spot.magnitude
    :misjudged(mistaken, seen_as) if mistaken == letter => seen_as
    else => star.magnitude_of(letter)
  }
}
