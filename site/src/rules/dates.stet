// Catches a night that's been given the wrong date, and guesses the right one.
import time
import ./clock { Evening }
import ./forecast
import ./keys
import ./night { Entry, Night, Zone }
import ./series { Series, series_of }

pub const days_to_type_up = 30

pub type Reason =
  // These entries would have been typed before they were seen.
  | future(List<Entry>)
  // The night was this many days before it was typed.
  | long_ago(Int)
  // The stars miss their forecasts on this date, and all fit them on another.
  | forecast

pub data DateDoubt { reason: Reason, suggestion: Evening? }

pub fn DateDoubt.early_entries(self) -> List<Entry> {
  if @reason is :future(entries) { entries } else { [] }
}

pub fn DateDoubt.can_be_overruled(self) -> Bool { @reason is not :future(_) }

pub fn DateDoubt.key(self, night: Night) -> Text { keys.date(night, @early_entries()) }

// The doubt about the date, unless the observer has overruled it.
pub fn open_doubt(night: Night, zone: Zone) -> DateDoubt? {
  claim every entry in night.entries {
    if night.is_in_future(entry) and is_evidence(entry, night) {
      result is some(doubt) and doubt.reason is :future(early) and early.has(entry)
    }
  }

  // A night that was typed up a month late or more is questioned, until the observer stands by it.
  spec evidence = night.entries.filter(entry => is_evidence(entry, night))
  claim if not evidence.is_empty()
      and evidence.all(entry => entry.typed_at - night.instant_of(entry) >= 31 * 24 * 60) {
    result is not none or night.accepted.has(keys.date(night, []))
  }

  doubt = try doubt_about(night, zone)
  is_overruled = doubt.can_be_overruled() and night.accepted.has(doubt.key(night))
  if is_overruled { none } else { doubt }
}

pub fn doubt_about(night: Night, zone: Zone) -> DateDoubt? {
  claim if result?.suggestion is some(other) {
    other != night.evening and calendar_problem(night.moved_to(other, zone)) is none
  }

  claim if calendar_problem(night) is some(reason) { result?.reason == reason }

  // The forecasts only question a date if they can offer one that they fit.
  claim if result is some(doubt) and doubt.reason is :forecast {
    not surprises(night).is_empty()
      and doubt.suggestion is some(other)
      and surprises(night.moved_to(other, zone)).is_empty()
  }

  // If the day before would do, that's the one offered, whichever others would too.
  claim if result is some(doubt)
      and night.evening.plus_days(-1) is some(day)
      and Evening.of(day) is some(before) {
    moved = night.moved_to(before, zone)
    if calendar_problem(moved) is none and surprises(moved).is_empty() {
      doubt.suggestion == before
    }
  }

  possible = slips_from(night.evening).filter(
    other => other != night.evening and calendar_problem(night.moved_to(other, zone)) is none
  )
  fitting = possible.first_where(other => surprises(night.moved_to(other, zone)).is_empty())
  if calendar_problem(night) is some(reason) {
    return DateDoubt {
      reason,
      suggestion: if fitting is none { possible.first() } else { fitting },
    }
  }

  if fitting is none or surprises(night).is_empty() { return none }
  DateDoubt { reason: :forecast, suggestion: fitting }
}

// An entry bears on the date if it's at night, or if the observer has said that it was dark.
spec fn is_evidence(entry: Entry, night: Night) -> Bool {
  not entry.is_set_aside
    and (not clock.is_daytime(entry.seen.time) or night.accepted.has(keys.daytime(entry)))
}

// A time in daylight may be twelve hours out, until the observer says that it was dark. Their word
// holds on any date, even one that would put the look in the future.
fn is_hour_in_doubt(entry: Entry, night: Night) -> Bool {
  clock.is_daytime(entry.seen.time) and not night.accepted.has(keys.daytime(entry))
}

// The series that miss their forecasts, leaving out those that are already suspect.
pub fn surprises(night: Night) -> List<Series> {
  sound = series_of(night).filter(
    series => series.is_sure() and not series.looks.any(look => is_hour_in_doubt(look.entry, night))
  )
  sound.filter(series => forecast.missed_by(series.star, series.outcome()) is not none)
}

// An hour that's in doubt may be a mistake of its own, so it says nothing about the date.
fn calendar_problem(night: Night) -> Reason? {
  spec counted = night.entries.filter(entry => is_evidence(entry, night))
  claim (result is some(:future(_))) == any entry in counted { night.is_in_future(entry) }
  claim if result is some(:future(named)) {
    every entry in counted {
      if night.is_in_future(entry) { named.has(entry) }
    }
  }

  claim (result is none)
    == (counted.is_empty()
      or ((every entry in counted { not night.is_in_future(entry) })
        and any entry in counted { entry.typed_at - night.instant_of(entry) < 31 * 24 * 60 }))

  entries =
    night.in_order().filter(entry => not entry.is_set_aside and not is_hour_in_doubt(entry, night))
  prove every entry in counted { entries.has(entry) }
  prove every entry in entries { counted.has(entry) }

  early = entries.filter(entry => night.is_in_future(entry))
  if not early.is_empty() { return Reason.future(early) }

  delay = try entries.map(entry => entry.typed_at - night.instant_of(entry)).min()
  days = delay / clock.minutes_a_day
  if days > days_to_type_up { Reason.long_ago(days) } else { none }
}

// The dates that someone may have meant, likeliest first: a day out, the day and the month changed
// over, or a year or a month out. The day before leads, since it's easy to give the morning's date.
pub fn slips_from(evening: Evening) -> List<Evening> {
  claim if evening.plus_days(-1) is some(day) and Evening.of(day) is some(before) {
    result.first() == before and before != evening
  }

  dates = [
    evening.plus_days(-1),
    evening.plus_days(1),
    time.Date.of(evening.year, evening.day, evening.month),
    evening.plus_months(12),
    evening.plus_months(-12),
    evening.plus_months(1),
    evening.plus_months(-1),
  ]

  dates.filter_map(date => Evening.of(try date))
}
