import ./helpers { evening, next_noon, night_of, one_clock }

// On the night of 11 December, U Lutrae was deep in eclipse and W Fusi was near its brightest.
fn doubt_on(date: Str, typed_at: clock.Instant = next_noon()) -> DateDoubt? {
  doubt_about(
    night_of(["U Lut 23:30 E1V2F", "W Fus 01:00 A3V1B"], on: date, typed_at: typed_at),
    one_clock,
  )
}

expect doubt_on("2026-12-11") is none
expect doubt_about(night_of([], on: "2030-01-01"), one_clock) is none

test "the morning's date puts the night in the future" {
  doubt = doubt_on("2026-12-12") else panic("there should be a doubt")
  expect doubt.reason is :future([_, _]) and doubt.suggestion == evening("2026-12-11")
}

test "last year's date is too long ago" {
  expect doubt_on("2025-12-11")
    == DateDoubt { reason: :long_ago(365), suggestion: evening("2026-12-11") }
}

test "the stars give away a date that the calendar allows" {
  date = each("2026-12-10", "2026-11-12")
  expect doubt_on(date) == DateDoubt { reason: :forecast, suggestion: evening("2026-12-11") }
}

test "of two possible dates, the one that the stars fit is suggested" {
  expect doubt_on("2027-01-11", typed_at: next_noon() + 29 * 1440)?.suggestion
    == evening("2026-12-11")
}

test "if the day before and the day after both fit, the day before is suggested" {
  // U Lutrae was seen at its full brightness, at the time of that night's eclipse.
  night = night_of(["U Lut 23:30 A1V1B"], typed_at: next_noon() + 1440)
  expect doubt_about(night.moved_to(evening("2026-12-10"), one_clock), one_clock) is none
  expect doubt_about(night.moved_to(evening("2026-12-12"), one_clock), one_clock) is none
  expect doubt_about(night, one_clock)
    == DateDoubt { reason: :forecast, suggestion: evening("2026-12-10") }
}

// SS Ardeae has no forecast, so it fits any date that the calendar allows.
fn suggested(given: Str, typed_on: Str) -> Text? {
  typed_at = clock.instant_of(evening(typed_on), clock.noon, 0)
  "{try doubt_about(night_of(["SS Ard 23:00 <F"], on: given, typed_at: typed_at), one_clock)?.suggestion}"
}

// A day out comes before a swap of the day and the month, and that before a month out.
test suggested {
  "2026-12-11", "2026-12-11" => "2026-12-10"
  "2026-11-12", "2026-12-14" => "2026-11-13"
  "2026-12-11", "2026-12-01" => "2026-11-12"
  "2026-11-12", "2026-12-20" => "2026-12-11"
  "2026-12-20", "2026-12-01" => "2026-11-20"
  "2026-10-20", "2026-12-01" => "2026-11-20"
  "2027-11-20", "2026-12-01" => "2026-11-20"
  "2025-11-20", "2026-12-01" => "2026-11-20"
}

test "a date that the calendar rules out gets a suggestion, even if the stars fit none" {
  expect doubt_about(night_of(["R Luc 22:00 A1V1B"], on: "2026-12-12"), one_clock)?.suggestion
    == evening("2026-12-11")
}

test "a date that no usual slip explains gets no suggestion" {
  expect doubt_on("2031-05-20") is some(DateDoubt { reason: :future(_), suggestion: none })
}

test "a surprise that no other date explains isn't blamed on the date" {
  night = night_of(["R Luc 22:00 A1V1B"])
  expect doubt_about(night, one_clock) is none and surprises(night).size == 1
}

test "a time in daylight isn't blamed on the date" {
  expect doubt_about(night_of(["SS Ard 11:30 <F"], typed_at: next_noon() - 9 * 60), one_clock)
    is none
  expect doubt_about(night_of(["W Fus 11:30 E1V1F"], on: "2026-12-11"), one_clock) is none
}

test "a night can be typed up within thirty days" {
  expect doubt_on("2026-12-11", typed_at: next_noon() + 30 * 1440) is none
  expect doubt_on("2026-12-11", typed_at: next_noon() + 31 * 1440)?.reason == :long_ago(31)
}

test "another date is held against the forecasts on that date's own clock" {
  // On UTC+2, this is the middle of the eclipse of 11 December, and on UTC it's two hours late.
  night = night_of(["U Lut 01:30 E1V2F"], on: "2026-12-10")
  summer = Zone { offsets: Map.of([evening("2026-12-11")], date => (date, 120)) }
  expect doubt_about(night, summer)?.suggestion == evening("2026-12-11")
  expect doubt_about(night, one_clock)?.suggestion != evening("2026-12-11")
}
