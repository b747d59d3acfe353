// Catches a night that's been given the wrong date, and guesses the right one.
import time
import ./checks { is_evidence, is_hour_in_doubt }
import ./clock { Evening }
import ./forecast
import ./night { Entry, Night, Zone }
import ./series { Series, series_of }

pub const days_to_type_up = 30

pub type Reason =
  // These entries would have been typed before they were seen.
  | future(List<Entry>)
  // The night was this many days before it was typed.
  | long_ago(Int)
  // The stars miss their forecasts on this date, and all fit them on another.
  | forecast

pub data DateDoubt { reason: Reason, suggestion: Evening? }

pub fn DateDoubt.early_entries(self) -> List<Entry> {
  if @reason is :future(entries) { entries } else { [] }
}

pub fn doubt_about(night: Night, zone: Zone) -> DateDoubt? {
  claim if result?.suggestion is some(other) {
    other != night.evening and calendar_problem(night.moved_to(other, zone)) is none
  }

  claim if calendar_problem(night) is some(reason) { result?.reason == reason }

  // The forecasts only question a date if they can offer one that they fit.
  claim if result is some(doubt) and doubt.reason is :forecast {
    not surprises(night).is_empty()
      and doubt.suggestion is some(other)
      and surprises(night.moved_to(other, zone)).is_empty()
  }

  // If the day before would do, that's the one offered, whichever others would too.
  claim if result is some(doubt)
      and night.evening.plus_days(-1) is some(day)
      and Evening.of(day) is some(before) {
    moved = night.moved_to(before, zone)
    if calendar_problem(moved) is none and surprises(moved).is_empty() {
      doubt.suggestion == before
    }
  }

  possible = slips_from(night.evening).filter(
    other => other != night.evening and calendar_problem(night.moved_to(other, zone)) is none
  )
  fitting = possible.first_where(other => surprises(night.moved_to(other, zone)).is_empty())
  if calendar_problem(night) is some(reason) {
    return DateDoubt {
      reason,
      suggestion: if fitting is none { possible.first() } else { fitting },
    }
  }

  if fitting is none or surprises(night).is_empty() { return none }
  DateDoubt { reason: :forecast, suggestion: fitting }
}

// The series that miss their forecasts, leaving out those that are already suspect.
pub fn surprises(night: Night) -> List<Series> {
  sound = series_of(night).filter(
    series => series.is_sure() and not series.looks.any(look => is_hour_in_doubt(look.entry, night))
  )
  sound.filter(series => forecast.missed_by(series.star, series.outcome()) is not none)
}

// An hour that's in doubt may be a mistake of its own, so it says nothing about the date.
fn calendar_problem(night: Night) -> Reason? {
  spec counted = night.entries.filter(entry => is_evidence(entry, night))
  claim (result is some(:future(_))) == any entry in counted { night.is_in_future(entry) }
  claim if result is some(:future(named)) {
    every entry in counted {
      if night.is_in_future(entry) { named.has(entry) }
    }
  }

  claim (result is none)
    == (counted.is_empty()
      or ((every entry in counted { not night.is_in_future(entry) })
        and any entry in counted { entry.typed_at - night.instant_of(entry) < 31 * 24 * 60 }))

  entries =
    night.in_order().filter(entry => not entry.is_set_aside and not is_hour_in_doubt(entry, night))
  prove every entry in counted { entries.has(entry) }
  prove every entry in entries { counted.has(entry) }

  early = entries.filter(entry => night.is_in_future(entry))
  if not early.is_empty() { return Reason.future(early) }

  delay = try entries.map(entry => entry.typed_at - night.instant_of(entry)).min()
  days = delay / clock.minutes_a_day
  if days > days_to_type_up { Reason.long_ago(days) } else { none }
}

// The dates that someone may have meant, likeliest first: a day out, the day and the month changed
// over, or a year or a month out. The day before leads, since it's easy to give the morning's date.
pub fn slips_from(evening: Evening) -> List<Evening> {
  claim if evening.plus_days(-1) is some(day) and Evening.of(day) is some(before) {
    result.first() == before and before != evening
  }

  dates = [
    evening.plus_days(-1),
    evening.plus_days(1),
    time.Date.of(evening.year, evening.day, evening.month),
    evening.plus_months(12),
    evening.plus_months(-12),
    evening.plus_months(1),
    evening.plus_months(-1),
  ]

  dates.filter_map(date => Evening.of(try date))
}
