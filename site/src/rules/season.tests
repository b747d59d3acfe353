import ./helpers { evening, night_of, season_of }

test "nights are listed by evening, and on a tie the last begun is first" {
  dates = ["2026-12-09", "2026-12-11", "2026-12-09", "2025-12-31", "2026-12-11"]
  season = season_of(dates.map(date => night_of(["R Luc 22:00 <F"], on: date)))
  expect season.listed() == ["5", "2", "3", "1", "4"]
}

test "a night that's emptied isn't kept, and has its old place when it's filled again" {
  night = night_of(["R Luc 22:00 <F"])
  var season = season_of([night, night])
  season.open("1")
  season.set_night(night_of([], on: "2026-12-01"))
  expect season.listed() == ["2"] and season.open_log().night.evening == evening("2026-12-01")
  season.set_night(night)
  expect season.listed() == ["2", "1"]
}

test "the example isn't kept, whatever is added to it or begun after it" {
  var season = season_of([])
  season.set_night(night_of(["R Luc 22:00 <F"]))
  expect season.is_example() and season.kept.is_empty()
  season.begin("1", evening("2026-12-11"), 0)
  expect season.open_log().night.entries.is_empty() and season.kept.is_empty()
}
