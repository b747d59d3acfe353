// Repeated looks at one star, which are tested against each other and then reported as one.
import ./chart { Letter, Star }
import ./clock { Instant, minutes_after_noon }
import ./magnitude { Magnitude }
import ./marks { Kind }
import ./night { Entry, Night, each_entry_is_there_once }
import ./seam { agrees_across, gap_across }
import ./sighting { Reading }

// A practiced eye repeats an estimate to about a tenth, so a larger gap than this is a mistake.
pub const tolerance: Magnitude = 0.3

// An entry that's fit to use, with what was worked out from it.
pub data Look { entry: Entry, instant: Instant, reading: Reading }

// `gap_across` is the worst conflict between one of its looks and a close one in another series.
pub data Series { star: Star, looks: List<Look>, gap_across: Magnitude = 0 }
  where not looks.is_empty()

// What a series comes to. `count` is how many looks it rests on.
pub data Outcome { instant: Instant, reading: Reading, count: Int }

// Gives none for an entry that's set aside, in the future, or on a reversed scale.
pub fn look_at(night: Night, entry: Entry) -> Look? {
  claim (result is none)
    == (entry.is_set_aside or night.is_in_future(entry) or entry.reading() is none)
  claim if result is some(look) { look.entry == entry and entry.reading() == look.reading }
  claim if result is some(look) { look.instant == night.instant_of(entry) }

  if entry.is_set_aside or night.is_in_future(entry) { return none }
  Look { entry, instant: night.instant_of(entry), reading: try entry.reading() }
}

// Of two entries, the one that came later in the night has the later Julian date, whichever side of
// midnight each is on. `the_report_keeps_true_order` says so of the lines that they go into.
pub proof fn looks_keep_their_true_order(night: Night, earlier: Entry, later: Entry) {
  spec gap = minutes_after_noon(later.seen.time) - minutes_after_noon(earlier.seen.time)

  require gap > 0

  claim if look_at(night, earlier) is some(first) and look_at(night, later) is some(second) {
    second.instant - first.instant == gap
      and clock.julian_date(first.instant) < clock.julian_date(second.instant)
  }
}

// Each look joins its star's latest series if that's still open, or else starts one.
pub fn series_of(night: Night) -> List<Series> {
  claim every series in result { is_drawn_from(series, night) and are_repeats(series) }

  // No usable entry is lost, or counted twice.
  claim every entry in night.entries {
    times_used(entry, result) == if look_at(night, entry) is none { 0 } else { 1 }
  }

  // Repeats aren't split up: a star's next series begins only once its last one has closed.
  claim every j in 0..result.size {
    every i in 0..j { are_apart(result[i], result[j]) }
  }

  // It's sure just when its looks agree with each other, and with the close ones across its ends.
  claim every series in result {
    series.is_sure() == (series.agrees() and agrees_across(series, result))
  }

  var found = List<Series>()
  entries = night.in_order()
  for done, entry in entries {
    invariant every it: Entry {
      times_used(it, found)
        == if look_at(night, it) is none { 0 } else { entries[..done].count_of(it) }
    }

    // The entries come in order, so a series that won't take a look of its star has closed.
    invariant every series in found {
      is_in_order(series) and every look in series.looks {
        every later in entries[done..] { look.instant <= night.instant_of(later) }
      }
    }

    invariant every series in found { is_drawn_from(series, night) }
    invariant every series in found { are_repeats(series) }
    invariant every j in 0..found.size {
      every i in 0..j { are_apart(found[i], found[j]) }
    }

    look = look_at(night, entry) else continue
    if found.find_last_where(series => series.would_take(look)) is some(at) {
      found[at].looks.push(look)
    } else {
      found.push(Series { star: entry.seen.star, looks: [look] })
    }
  }

  proof each_entry_is_there_once(night)
  found.map(series => Series { ..series, gap_across: gap_across(series, found) })
}

// Each look is one of the log's entries, with that entry's own time and reading.
pub spec fn is_drawn_from(series: Series, night: Night) -> Bool {
  every look in series.looks {
    night.entries.has(look.entry) and look_at(night, look.entry) == look
  }
}

pub spec fn are_repeats(series: Series) -> Bool {
  every look in series.looks {
    look.entry.seen.star == series.star
      and (look.instant - series.anchor().instant).abs() <= series.star.repeat_minutes
  }
}

pub spec fn is_in_order(series: Series) -> Bool {
  every look in series.looks { series.start() <= look.instant <= series.end() }
}

pub spec fn times_used(entry: Entry, all_series: [Series]) -> Int {
  all_series.sum(series => series.looks.count(look => look.entry == entry))
}

spec fn are_apart(earlier: Series, later: Series) -> Bool {
  earlier.star != later.star
    or later.looks[0].instant - earlier.anchor().instant > earlier.star.repeat_minutes
}

fn Series.would_take(self, look: Look) -> Bool {
  look.entry.seen.star == @star and look.instant - @anchor().instant <= @star.repeat_minutes
}

// The look that a series' minutes are counted from. It's the first estimate if there is one, so
// that no limit decides which estimates are compared and averaged.
pub fn Series.anchor(self) -> Look { @looks.first_where(look => look.was_seen()) else @looks[0] }

pub fn Series.start(self) -> Instant { @looks[0].instant }

pub fn Series.end(self) -> Instant { @looks[@looks.size - 1].instant }

pub fn Series.entries(self) -> List<Entry> { @looks.map(look => look.entry) }

pub fn Series.readings(self) -> List<Reading> { @looks.map(look => look.reading) }

// Whether its own looks agree with each other. They may still conflict with another series'.
pub fn Series.agrees(self) -> Bool {
  // No estimate is more than three tenths brighter than another estimate, or than a limit.
  claim result == every one in @looks {
    every other in @looks {
      if one.reading is :estimate(seen) { other.reading.magnitude().units - seen.units <= 30 }
    }
  }

  mismatch(@readings()) <= tolerance
}

// The worst conflict that any of its looks has, inside the series or across its ends.
pub fn Series.gap(self) -> Magnitude { max(mismatch(@readings()), @gap_across) }

pub fn Series.is_sure(self) -> Bool { @gap() <= tolerance }

// A line of limits alone stays a limit, even if another line contradicts it.
pub fn Series.kind(self) -> Kind {
  if not @looks.any(look => look.was_seen()) { return :limit }
  if @is_sure() { :sure } else { :uncertain }
}

pub fn Series.has_daytime_look(self) -> Bool {
  @looks.any(look => clock.is_daytime(look.entry.seen.time))
}

// This is what the report prints.
pub fn Series.outcome(self) -> Outcome {
  spec estimates = @looks.filter(look => look.reading is :estimate(_))
  claim if estimates.is_empty() {
    is_faintest_limit(result, @looks)
  } else {
    is_mean(result, estimates)
  }

  outcome_of(@looks)
}

// Only the neighbors that the magnitude rests on.
pub fn Series.neighbors(self) -> List<Letter> {
  reading = @outcome().reading
  used = @looks.filter(look => if reading is :limit(_) {
    look.reading == reading
  } else {
    look.was_seen()
  })

  Letter.all.filter(letter => used.any(look => look.entry.seen.sighting.uses(letter)))
}

// The magnitude is the mean to the nearest tenth, and the time is the mean to the nearest minute.
pub spec fn is_mean(outcome: Outcome, estimates: [Look]) -> Bool {
  count = estimates.size
  :estimate(mean) = outcome.reading else return false
  magnitude_error = mean.units * count - estimates.sum(look => look.reading.magnitude().units)
  time_error = outcome.instant * count - estimates.sum(look => Int(look.instant))
  outcome.count == count
    and mean.units % 10 == 0
    and -5 * count < magnitude_error <= 5 * count
    and -count < 2 * time_error <= count
}

// It's one of the limits, at the time that it was noted, and no other is fainter.
pub spec fn is_faintest_limit(outcome: Outcome, limits: [Look]) -> Bool {
  :limit(faintest) = outcome.reading else return false
  outcome.count == 1
    and (any look in limits {
      look.reading == outcome.reading and look.instant == outcome.instant
    })
    and every look in limits { look.reading.magnitude() <= faintest }
}

// The worst conflict among some readings: two estimates that are far apart, or an estimate that's
// brighter than a limit that the star was said to be fainter than.
pub fn mismatch(readings: [Reading]) -> Magnitude {
  claim every one in readings {
    every other in readings { conflict(one, other) <= result }
  }

  claim result == 0 or any one in readings {
    any other in readings { conflict(one, other) == result }
  }

  var worst: Magnitude = 0
  for one in readings {
    for other in readings { worst = max(worst, conflict(one, other)) }
  }

  worst
}

// How much brighter the first says that the star was than the second allows.
pub table conflict(one: Reading, other: Reading) -> Magnitude {
  :estimate(seen) | :estimate(also_seen) => max(seen, also_seen) - seen
  :estimate(seen) | :limit(limit)        => max(seen, limit) - seen
  :limit(_)       | _                    => 0
}

// The conflict between two looks, whichever is the brighter.
pub fn gap_between(one: Look, other: Look) -> Magnitude {
  max(conflict(one.reading, other.reading), conflict(other.reading, one.reading))
}

pub fn Look.was_seen(self) -> Bool { @reading is :estimate(_) }

// If the star was seen at all, the limits are left out. Otherwise the faintest one says the most.
pub fn outcome_of(looks: [Look]) -> Outcome {
  require not looks.is_empty()
  claim (result.reading is :estimate(_)) == looks.any(look => look.reading is :estimate(_))
  claim if result.reading is :estimate(mean) {
    estimates = looks.filter(look => look.reading is :estimate(_))
    result.count == estimates.size
      and mean == magnitude.average(estimates.map(look => look.reading.magnitude()))
  }

  claim if result.reading is :limit(limit) {
    (any look in looks {
      look.reading == result.reading and look.instant == result.instant
    }) and every look in looks { look.reading.magnitude() <= limit }
  }

  seen = looks.filter(look => look.was_seen())
  if not seen.is_empty() { return mean_of(seen) }

  deepest = looks.max_by(look => look.reading.magnitude()) else panic("there's at least one look")
  Outcome { instant: deepest.instant, reading: deepest.reading, count: 1 }
}

fn mean_of(seen: [Look]) -> Outcome {
  require not seen.is_empty()
  proved require every look in seen { look.reading is :estimate(_) }

  Outcome {
    instant: (2 * seen.sum(look => Int(look.instant)) + seen.size).floor_div(2 * seen.size),
    reading: :estimate(magnitude.average(seen.map(look => look.reading.magnitude()))),
    count: seen.size,
  }
}

// If the star was seen, its limits change neither the magnitude, nor the time, nor the count.
pub proof fn a_limit_never_enters_an_average(looks: [Look]) {
  require any look in looks { look.reading is :estimate(_) }
  claim outcome_of(looks) == outcome_of(looks.filter(look => look.reading is :estimate(_)))
}

// Rounding can't take an average past neighbors that all of its estimates lie between. The report's
// rule is carried by `a_line_stays_between_its_neighbors`. This adds any other average, such as a
// month's, and closer neighbors than the ones that were used.
pub proof fn an_average_stays_between_its_neighbors(
  estimates: [Magnitude],
  star: Star,
  brighter: Letter,
  fainter: Letter,
) {
  require not estimates.is_empty()
  require every it in estimates {
    star.magnitude_of(brighter) <= it <= star.magnitude_of(fainter)
  }

  claim star.magnitude_of(brighter) <= magnitude.average(estimates) <= star.magnitude_of(fainter)
}

// A series is never timed before its first estimate or after its last. One that has only limits is
// timed among those.
pub proof fn a_series_is_timed_among_its_looks(series: Series, first: Int, last: Int) {
  spec estimates = series.looks.filter(look => look.reading is :estimate(_))

  require every look in series.looks {
    if look.reading is :estimate(_) or estimates.is_empty() { first <= look.instant <= last }
  }

  claim first <= series.outcome().instant <= last

  proof sum_bounds(estimates, look => Int(look.instant), first, last)
}
