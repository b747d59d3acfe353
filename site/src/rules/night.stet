// One night's log, as the observer typed it.
import json { Json }
import ./chart { Star }
import ./clock { ClockTime, Evening, Instant, Offset, minutes_after_noon }
import ./sighting { Reading, Sighting }

// A watch may be this many minutes ahead of the computer's clock.
const watch_error = 10

pub data Observation { star: Star, time: ClockTime, sighting: Sighting }

// Such as "R Luc at 23:40".
pub fn Observation.name(self) -> Text { "{@star.short} at {clock.time_text(@time)}" }

// `typed_at` is kept because nothing can be seen after it's been written down. That still catches
// a wrong date when the night is opened, or the entry is corrected, days later.
pub data Entry { id: Int, seen: Observation, typed_at: Instant, is_set_aside: Bool = false }

pub type Night {
  pub evening: Evening,
  pub offset: Offset,
  // The observer picked another clock than the device's, so it doesn't follow summer time.
  pub is_clock_chosen: Bool = false,
  // This is none until a name is typed, in this night or in one that it was begun from. None may
  // mean the one name that an earlier page saved for all nights, which `old_saves` fills in for the
  // page to show. A name that was cleared is "", so that the old one doesn't come back.
  pub observer: Text? = none,
  pub readonly entries: List<Entry> = [],
  // The keys of the doubts that the observer has looked at and overruled.
  pub accepted: List<Text> = [],
  next_id: Int = 1,
}
  claim every entry in @entries { entry.id < @next_id }
  claim every i in 1..@entries.size { @entries[i - 1].id < @entries[i].id }

pub Night is Json

pub fn Night.new(
  evening: Evening,
  offset: Offset,
  is_clock_chosen: Bool = false,
  observer: Text? = none,
) -> Night {
  Night { evening, offset, is_clock_chosen, observer }
}

pub fn Night.observed_by(self, observer: Text?) -> Night {
  claim result.observer == observer and Night { ..result, observer: @observer } == self

  Night { ..self, observer }
}

// A log with this one's heading, and nothing in it.
pub fn Night.emptied(self) -> Night { Night { ..self, entries: [], accepted: [], next_id: 1 } }

// The offsets that the observer's clock has on other evenings, which summer time may change. On an
// evening that isn't listed, it's the same as on the night's own.
pub data Zone { offsets: Map<Evening, Offset> = Map() }

// The checks try a date this way, and the page takes one this way, so the two can't differ.
pub fn Night.moved_to(self, evening: Evening, zone: Zone) -> Night {
  Night { ..self, evening, offset: zone.offsets.get(evening) else @offset }
}

pub fn Night.add(edit self, seen: Observation, now: Instant) {
  claim if (old self).has(seen) {
    identical(self, old self)
  } else {
    @entries == old @entries + [Entry { id: old @next_id, seen, typed_at: now }]
  }

  if @has(seen) { return }
  @entries.push(Entry { id: @next_id, seen, typed_at: now })
  @next_id += 1
}

// Each of these does nothing if the entry has gone, as when another tab removed it. A correction is
// refused, and gives false, if another entry has that observation and is set aside.
pub fn Night.correct(edit self, id: Int, seen: Observation) -> Bool {
  claim result == every it in old @entries { it.id == id or it.seen != seen or not it.is_set_aside }
  claim result or identical(self, old self)
  claim keeps_others(old self, self, id)
  claim keeps_typing_times(old self, self)
  claim if (old self).entry(id) is not none { @has(seen) }

  // An entry is never given up for one that's set aside.
  claim if result and (old self).entry(id) is some(before) and not before.is_set_aside {
    any entry in @entries { entry.seen == seen and not entry.is_set_aside }
  }

  if @entries.any(it => it.id != id and it.seen == seen and it.is_set_aside) { return false }
  at = @entries.find_where(entry => entry.id == id) else return true

  // The observer has already typed the corrected observation, so this entry has nothing to add.
  if @entries[at].seen != seen and @has(seen) {
    @remove(id)
    return true
  }

  @entries[at].seen = seen
  true
}

pub fn Night.set_aside(edit self, id: Int, is_set_aside: Bool) {
  claim keeps_others(old self, self, id)
  claim keeps_typing_times(old self, self)
  claim @entries.map(entry => entry.seen) == (old @entries).map(entry => entry.seen)
  claim if @entry(id) is some(entry) { entry.is_set_aside == is_set_aside }

  at = @entries.find_where(entry => entry.id == id) else return
  @entries[at].is_set_aside = is_set_aside
}

pub fn Night.remove(edit self, id: Int) {
  claim keeps_others(old self, self, id)
  claim @entry(id) is none

  at = @entries.find_where(entry => entry.id == id) else return
  _ = @entries.remove(at)
}

// Takes in entries from other logs of the same evening, as they are.
pub fn Night.join(edit self, others: [Entry]) {
  // No observation is lost, none that could be reported is left out, and none is made up or
  // altered.
  claim every entry in old @entries { @holds(entry) }
  claim every entry in others { @holds(entry) }
  claim every it in @entries { has_copy(old @entries, it) or has_copy(others, it) }

  claim if has_nothing_twice(old @entries) { has_nothing_twice(@entries) }
  claim (@evening, @offset, @accepted) == (old @evening, old @offset, old @accepted)
  claim @observer == old @observer

  for entry in others { @take_in(entry) }
}

fn Night.take_in(edit self, entry: Entry) {
  at = @entries.find_where(it => it.seen == entry.seen) else {
    @entries.push(Entry { ..entry, id: @next_id })
    @next_id += 1
    return
  }

  if @rank(entry) < @rank(@entries[at]) { @entries[at] = Entry { ..entry, id: @entries[at].id } }
}

// Of two entries for one observation, the one that ranks lower is kept. So a join takes no look out
// of a report.
fn Night.rank(self, entry: Entry) -> (Bool, Bool, Instant) {
  (entry.is_set_aside, @is_in_future(entry), entry.typed_at)
}

// The night has this entry's observation, and has it no less fit to report than the entry is.
pub spec fn Night.holds(self, entry: Entry) -> Bool {
  any it in @entries {
    it.seen == entry.seen
      and (entry.is_set_aside or not it.is_set_aside)
      and (entry.is_set_aside or @is_in_future(entry) or not @is_in_future(it))
  }
}

pub spec fn has_copy(entries: [Entry], entry: Entry) -> Bool {
  any it in entries {
    it.seen == entry.seen
      and it.typed_at == entry.typed_at
      and it.is_set_aside == entry.is_set_aside
  }
}

spec fn has_nothing_twice(entries: [Entry]) -> Bool {
  every j in 0..entries.size {
    every i in 0..j { entries[i].seen != entries[j].seen }
  }
}

// A change to one entry leaves the other entries, the date and the clock as they were.
spec fn keeps_others(before: Night, after: Night, id: Int) -> Bool {
  after.entries.filter(entry => entry.id != id) == before.entries.filter(entry => entry.id != id)
    and (after.evening, after.offset) == (before.evening, before.offset)
}

// Every entry was there before, and still counts as typed when it first was.
spec fn keeps_typing_times(before: Night, after: Night) -> Bool {
  every entry in after.entries {
    any it in before.entries { it.id == entry.id and it.typed_at == entry.typed_at }
  }
}

pub fn Night.entry(self, id: Int) -> Entry? { @entries.first_where(entry => entry.id == id) }

// An observation that's typed twice would pass for a repeat that agrees.
pub fn Night.has(self, seen: Observation) -> Bool { @entries.any(entry => entry.seen == seen) }

pub fn Night.instant_of(self, entry: Entry) -> Instant {
  spec evenings_noon = Int(@evening.day_number()) * 24 * 60 + 12 * 60 - @offset
  claim result == evenings_noon + minutes_after_noon(entry.seen.time)

  clock.instant_of(@evening, entry.seen.time, @offset)
}

pub fn Night.is_in_future(self, entry: Entry) -> Bool {
  claim result == (@instant_of(entry) - entry.typed_at > 10)

  @instant_of(entry) > entry.typed_at + watch_error
}

// Whether someone who sits down now may have a newer night to type up than this log's. `latest` is
// the last evening that has begun. Nobody needs telling in the middle of a sitting.
pub fn Night.is_left_over(self, latest: Evening, now: Instant) -> Bool {
  idle = @entries.map(entry => now - entry.typed_at).min() else return @evening < latest
  idle > 12 * 60 or (idle > 60 and @evening < latest)
}

pub fn Entry.reading(self) -> Reading? {
  // It's read against the chart of the entry's own star.
  claim match @seen.sighting {
    :fainter_than(letter) => result == some(Reading.limit(@seen.star.magnitude_of(letter)))
    :between(comparison) => match comparison.estimate(@seen.star) {
      some(estimate) => result == some(Reading.estimate(estimate))
      none => result is none
    }
  }

  @seen.sighting.reading(@seen.star)
}

// The entries in the order that they were seen, however they were typed.
pub fn Night.in_order(self) -> List<Entry> {
  claim is_permutation(result, @entries)
  claim every i in 1..result.size { @instant_of(result[i - 1]) <= @instant_of(result[i]) }

  @entries.sorted_by(entry => clock.minute_of_night(entry.seen.time))
}

// This follows from the ids, which only ever rise.
pub proof fn each_entry_is_there_once(night: Night) {
  claim every entry in night.entries { night.entries.count_of(entry) == 1 }
}
