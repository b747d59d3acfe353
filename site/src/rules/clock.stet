// Local times, and the continuous count of days that astronomers use in their place.
//
// A night is named by its evening, and runs from that day's noon to the next. So the observer
// types only the time, and there's no date to forget to change at midnight.
import time

pub const minutes_a_day = 1440
pub const noon = 720

// What the observer's clock showed, in minutes since 00:00.
pub type ClockTime = Int where 0 <= it < minutes_a_day

// How many minutes that clock is ahead of Universal Time.
pub type Offset = Int where -12 * 60 <= it <= 14 * 60

pub type Evening = time.Date where 1900 <= it.year <= 2999, "must be from 1900 to 2999"

// Minutes since the start of 1970, in Universal Time.
pub type Instant = Int where -2_000_000_000 <= it <= 2_000_000_000

pub type JulianDate = Decimal(4)

// Julian dates count from a noon in 4713 BC, and 1970 began half way through day 2,440,587.
const start_of_1970: JulianDate = 2_440_587.5

// Minutes since the evening's own 00:00, so that 01:30 is 25.5 hours.
pub fn minute_of_night(clock: ClockTime) -> Int {
  claim noon <= result < noon + minutes_a_day and result % minutes_a_day == clock

  if clock < noon { clock + minutes_a_day } else { clock }
}

pub fn instant_of(evening: Evening, clock: ClockTime, offset: Offset) -> Instant {
  // The observer's clock showed that time, at some point from the evening's noon until the next.
  spec local = result + offset - Int(evening.day_number()) * 24 * 60
  claim 12 * 60 <= local < 36 * 60 and local % (24 * 60) == clock

  Int(evening.day_number()) * minutes_a_day + minute_of_night(clock) - offset
}

// Four decimals are about nine seconds, so each minute gets a date of its own.
pub fn julian_date(instant: Instant) -> JulianDate {
  spec error = (result.units - 24_405_875_000) * 24 * 60 - instant * 10_000
  claim -24 * 60 <= 2 * error <= 24 * 60

  start_of_1970 + JulianDate.units((instant * 10_000 + minutes_a_day / 2).floor_div(minutes_a_day))
}

// How far into the night a time is, as the claims about order count it.
pub spec fn minutes_after_noon(clock: ClockTime) -> Int { (clock + 12 * 60) % (24 * 60) }

pub fn instant_at(moment: Moment) -> Instant {
  Instant.of(moment.ms().floor_div(60_000))
    else panic("this device's clock is thousands of years out")
}

pub fn moment_of(instant: Instant) -> Moment { Moment.from_ms(instant * 60_000) }

// The evening to offer someone who sits down to type at this instant. Until dusk, it's yesterday's.
pub fn latest_evening(now: Instant, offset: Offset) -> Evening {
  dusk = 17 * 60
  day = time.date(moment_of(now + offset - dusk))
  Evening.of(day) else panic("this device's clock is centuries out")
}

pub fn morning_after(evening: Evening) -> time.Date {
  evening.plus_days(1) else panic("an evening is never in the year 9999")
}

// From 07:00 until 16:00, a time is more likely to be a twelve-hour clock's than a real one.
pub fn is_daytime(clock: ClockTime) -> Bool { 7 * 60 <= clock < 16 * 60 }

pub fn twelve_hours_from(clock: ClockTime) -> ClockTime { (clock + noon) % minutes_a_day }

// Reads "23:40", "23.40", "23 40", "2340", "0:15", "11:40 pm" or "11:40 p.m.".
pub fn parse_time(typed: Str) -> ClockTime? {
  text = respell_am_pm(without_spaces(typed)).replace(".", ":")
  if text.strip_suffix("AM") is some(digits) { return on_twelve_hour_clock(digits) }
  if text.strip_suffix("PM") is some(digits) {
    return twelve_hours_from(try on_twelve_hour_clock(digits))
  }

  (hour, minute) = try hour_and_minute(text)
  if hour < 24 { hour * 60 + minute } else { none }
}

// Spaces between digits become a colon, so they're refused wherever a colon would be.
fn without_spaces(typed: Str) -> Text {
  var text = "", follows_digit = false
  for word in typed.split(' ') {
    if word.is_empty() { continue }
    if follows_digit and word[0].is_digit() { text.push(':') }
    text.add(word)
    follows_digit = word[word.size - 1].is_digit()
  }

  text
}

// Puts text in capitals, with "AM" and "PM" for "a.m." and "p.m.".
pub fn respell_am_pm(text: Str) -> Text {
  text.upper_ascii().replace("A.M.", "AM").replace("P.M.", "PM")
}

fn on_twelve_hour_clock(digits: Str) -> ClockTime? {
  (hour, minute) = try hour_and_minute(digits)
  if 1 <= hour <= 12 { hour % 12 * 60 + minute } else { none }
}

fn hour_and_minute(text: Str) -> (Int, Int)? {
  (before, after) = text.cut(':')
  if after is some(minutes) and minutes.size != 2 { return none }
  digits = before + (after else "")
  if digits.size is not 3..=4 { return none }

  number = try digits.parse_digits(10)
  if number % 100 < 60 { (number / 100, number % 100) } else { none }
}

// Writes any count of minutes as a clock would show it.
pub fn time_text(minutes: Int) -> Text {
  clock = minutes.floor_mod(minutes_a_day)
  "{(clock / 60).zero_pad(2)}:{(clock % 60).zero_pad(2)}"
}

// Such as "2026-12-11 22:40".
pub fn universal_text(instant: Instant) -> Text {
  "{time.date(moment_of(instant))} {time_text(instant)}"
}

// Such as "UTC+1" or "UTC-3:30". Saved keys quote this, so its wording must never change.
pub fn offset_text(offset: Offset) -> Text {
  if offset == 0 { return "UTC" }
  sign = if offset < 0 { "-" } else { "+" }
  (hours, minutes) = (offset.abs() / 60, offset.abs() % 60)
  if minutes == 0 { "UTC{sign}{hours}" } else { "UTC{sign}{hours}:{minutes.zero_pad(2)}" }
}

// Such as "11–12 December 2026". The month is in words, so it can't be taken for the day.
pub fn night_text(evening: Evening) -> Text {
  morning = morning_after(evening)
  if morning.year != evening.year { return "{date_text(evening)} – {date_text(morning)}" }
  if morning.month == evening.month { return "{evening.day}–{date_text(morning)}" }
  "{evening.day} {time.month_names[evening.month - 1]} – {date_text(morning)}"
}

fn date_text(date: time.Date) -> Text {
  "{date.day} {time.month_names[date.month - 1]} {date.year}"
}
