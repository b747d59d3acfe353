import ./helpers { next_noon, night_of, only_series }

fn ids(night: Night) -> List<List<Int>> {
  series_of(night).map(series => series.looks.map(look => look.entry.id))
}

test "a series is one star within half an hour, even across midnight" {
  night =
    night_of(["R Luc 00:20 B3V2D", "W Fus 23:55 B3V2D", "R Luc 23:50 B3V2D", "R Luc 00:21 B3V2D"])
  expect ids(night) == [[3, 1], [2], [4]]
}

test "the half hour is counted from the first estimate, or else from the first limit" {
  night = night_of(["R Luc 22:00 <A", "R Luc 22:25 B3V2D", "R Luc 22:55 B3V2D", "R Luc 22:56 <A"])
  expect ids(night) == [[1, 2, 3], [4]]
  expect ids(night_of(["R Luc 22:00 <A", "R Luc 22:30 <A", "R Luc 22:31 B3V2D"])) == [[1, 2], [3]]
}

test "a star that changes quickly has shorter series" {
  night = night_of(["U Lut 22:00 B3V2D", "U Lut 22:10 B3V2D", "U Lut 22:11 B3V2D"])
  expect ids(night) == [[1, 2], [3]]
}

test "entries that are set aside, reversed or in the future are left out" {
  lines = ["R Luc 03:00 B3V2D", "R Luc 03:01 B3V2E", "R Luc 03:02 D3V2B", "R Luc 03:20 B3V2C"]
  var night = night_of(lines, typed_at: next_noon() - 9 * 60)
  night.set_aside(2, true)
  expect ids(night) == [[1]]
}

test "every usable entry is in just one series" (seen: List<night.Observation>) {
  var log = night_of([])
  for observation in seen { log.add(observation, next_noon()) }

  usable = log.entries.filter(entry => entry.reading() is not none).map(entry => entry.id)
  expect ids(log).flat_map(group => group).sorted() == usable
}

test "a limit changes nothing about an average" {
  outcome = only_series(["R Luc 23:50 B3V2D", "R Luc 00:00 C1V2D", "R Luc 00:20 <A"]).outcome()
  expect outcome.reading == :estimate(9.2) and outcome.count == 2
  expect clock.time_text(outcome.instant) == "23:55"
}

test "a star that was never seen is fainter than the faintest limit" {
  outcome = only_series(["SS Ard 01:00 <D", "SS Ard 01:05 <F", "SS Ard 01:10 <E"]).outcome()
  expect outcome.reading == :limit(13.4)
  expect clock.time_text(outcome.instant) == "01:05"
}

test "of two equal limits, the earlier gives the time" {
  outcome = only_series(["SS Ard 00:05 <F", "SS Ard 23:55 <F"]).outcome()
  expect clock.time_text(outcome.instant) == "23:55"
}

test "estimates agree up to three tenths apart" {
  expect only_series(["R Luc 22:00 C0V1D", "R Luc 22:05 C1V2D"]).agrees()
  expect not only_series(["R Luc 22:00 C0V1D", "R Luc 22:05 C7V13D"]).agrees()
}

test "a limit only disagrees with an estimate that's well brighter" {
  expect only_series(["R Luc 22:00 C1V2D", "R Luc 22:05 <A"]).agrees()
  expect not only_series(["R Luc 22:00 C1V2D", "R Luc 22:05 <D"]).agrees()
  expect only_series(["R Luc 22:00 <A", "R Luc 22:05 <F"]).agrees()
}
