import ./helpers { evening }

fn at(date: Str, clock: Str, offset: Offset) -> Instant {
  instant_of(evening(date), parse_time(clock) else panic("that isn't a time"), offset)
}

test "Julian dates match published ones" {
  expect julian_date(at("2000-01-01", "12:00", 0)) == 2_451_545.0

  // Sputnik's launch, from chapter 7 of Meeus's Astronomical Algorithms, is 1957 October 4.81.
  expect julian_date(at("1957-10-04", "19:26", 0)) == 2_436_116.3097
}

test "the day count runs straight through midnight and the new year" {
  expect julian_date(at("2026-12-31", "23:59", 0)) == 2_461_406.4993
  expect julian_date(at("2026-12-31", "00:00", 0)) == 2_461_406.5
  expect julian_date(at("2026-12-31", "00:01", 0)) == 2_461_406.5007
}

test "the offset is taken off the local time" {
  expect universal_text(at("2026-12-31", "00:30", 60)) == "2026-12-31 23:30"
  expect universal_text(at("2028-02-28", "21:00", -210)) == "2028-02-29 00:30"
  expect universal_text(at("1969-12-31", "23:30", 0)) == "1969-12-31 23:30"
}

test "at three in the morning, the night to type up is yesterday's" {
  expect latest_evening(at("2026-12-11", "03:00", 600), 600) == evening("2026-12-11")
  expect latest_evening(at("2026-12-12", "16:59", -480), -480) == evening("2026-12-11")
  expect latest_evening(at("2026-12-12", "17:00", -480), -480) == evening("2026-12-12")
}

test "a time can be typed in several ways" {
  for typed in ["23:40", "23.40", "2340", " 11:40 PM ", "1140pm"] {
    expect parse_time(typed) == 23 * 60 + 40
  }

  expect parse_time("0:15") == 15 and parse_time("12:15 am") == 15
  expect parse_time("12:15 pm") == 12 * 60 + 15
}

test "anything else isn't a time" {
  typed = each("", "23", "24:00", "23:60", "23:4", "1:234", ":140", "13:00 pm", "-1:30", "2é")
  expect parse_time(typed) is none
}

test "a space parts a time's digits only where the colon would" (clock: ClockTime) {
  (hour, minute) = (clock / 60, (clock % 60).zero_pad(2))
  for typed in ["{hour}{minute}", "{hour.zero_pad(2)}{minute}", "{hour}:{minute}"] {
    for place in 0..=typed.size {
      parts_digits = 0 < place < typed.size and typed[place - 1] != ':' and typed[place] != ':'
      is_read = not parts_digits or place == typed.size - 2
      for gap in [" ", "   "] {
        spaced = "{typed[..place]}{gap}{typed[place..]}"
        expect parse_time(spaced) == if is_read { clock } else { none }
      }
    }
  }
}

expect parse_time("2 3 40") is none and parse_time("1 1 40 pm") is none

test "every time on a twelve-hour clock is read, and there's no hour 0 on one" {
  for hour in 0..24 {
    shown = if hour % 12 == 0 { 12 } else { hour % 12 }
    expect parse_time("{shown}:05 {if hour < 12 { "am" } else { "pm" }}") == hour * 60 + 5
  }

  expect parse_time("0:15 pm") is none
}

test "a time reads back as it's written" (clock: ClockTime) {
  expect parse_time(time_text(clock)) == clock
}

expect offset_text(0) == "UTC" and offset_text(345) == "UTC+5:45" and offset_text(-480) == "UTC-8"
expect offset_text(-210) == "UTC-3:30" and offset_text(65) == "UTC+1:05"
expect night_text(evening("2026-12-11")) == "11–12 December 2026"
expect night_text(evening("2026-11-30")) == "30 November – 1 December 2026"
expect night_text(evening("2026-12-31")) == "31 December 2026 – 1 January 2027"

test "daytime is from 07:00 until 16:00" {
  expect not is_daytime(6 * 60 + 59) and is_daytime(7 * 60)
  expect is_daytime(15 * 60 + 59) and not is_daytime(16 * 60)
}
