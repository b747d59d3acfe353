// Catches a night that's been given the wrong date, and guesses the right one.
import time
import ./clock { Evening }
import ./forecast
import ./night { Entry, Night }
import ./series { Series, series_of }

pub const days_to_type_up = 30

pub type Reason =
  // These entries would have been typed before they were seen.
  | future(List<Entry>)
  // The night was this many days before it was typed.
  | long_ago(Int)
  // The stars miss their forecasts on this date, and all fit them on another.
  | forecast

pub data DateDoubt { reason: Reason, suggestion: Evening? }

pub fn doubt_about(night: Night) -> DateDoubt? {
  claim if result?.suggestion is some(other) {
    other != night.evening and calendar_problem(night.moved_to(other)) is none
  }

  possible = slips_from(night.evening)
    .filter(other => other != night.evening and calendar_problem(night.moved_to(other)) is none)
  fitting = possible.first_where(other => surprises(night.moved_to(other)).is_empty())
  if calendar_problem(night) is some(reason) {
    return DateDoubt {
      reason,
      suggestion: if fitting is none { possible.first() } else { fitting },
    }
  }

  if fitting is none or surprises(night).is_empty() { return none }
  DateDoubt { reason: :forecast, suggestion: fitting }
}

// The series that miss their forecasts, leaving out those that are already suspect.
pub fn surprises(night: Night) -> List<Series> {
  sound = series_of(night).filter(series => series.agrees() and not series.has_daytime_look())
  sound.filter(series => forecast.missed_by(series.star, series.outcome()) is not none)
}

// A time in daylight is a mistake of its own, so it says nothing about the date.
fn calendar_problem(night: Night) -> Reason? {
  entries = night.in_order()
    .filter(entry => not entry.is_set_aside and not clock.is_daytime(entry.seen.time))
  early = entries.filter(entry => night.is_in_future(entry))
  if not early.is_empty() { return Reason.future(early) }

  delay = try entries.map(entry => entry.typed_at - night.instant_of(entry)).min()
  days = delay / clock.minutes_a_day
  if days > days_to_type_up { Reason.long_ago(days) } else { none }
}

// The dates that someone may have meant: a day, a year or a month out, or with the day and the
// month changed over.
fn slips_from(evening: Evening) -> List<Evening> {
  dates = [
    evening.plus_days(-1),
    evening.plus_days(1),
    time.Date.of(evening.year, evening.day, evening.month),
    evening.plus_months(12),
    evening.plus_months(-12),
    evening.plus_months(1),
    evening.plus_months(-1),
  ]

  dates.filter_map(date => Evening.of(try date))
}
