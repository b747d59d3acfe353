import ./helpers { evening }

fn at(date: Str, hours: Int, minutes: Int) -> Instant {
  clock.instant_of(evening(date), hours * 60 + minutes, 0)
}

test "U Lutrae is eclipsed for six hours, every 2.9 days" {
  expect expected(:u_lutrae, at("2026-12-11", 20, 0)) == 8.6
  expect expected(:u_lutrae, at("2026-12-11", 23, 30)) == 10.6
  expect expected(:u_lutrae, at("2026-12-11", 3, 0)) == 8.6
  expect expected(:u_lutrae, at("2026-11-12", 23, 30)) == 10.6
}

test "W Fusi goes from 6.9 to 8.3" {
  expect expected(:w_fusi, at("2026-12-11", 2, 24)) == 6.9
  expect expected(:w_fusi, at("2026-12-14", 7, 41)) == 8.3
}

test "a limit is a surprise only if the star should have been seen" {
  instant = at("2026-12-11", 20, 0)
  expect missed_by(:u_lutrae, Outcome { instant, reading: :limit(11.0), count: 1 }) == 8.6
  expect missed_by(:u_lutrae, Outcome { instant, reading: :limit(7.0), count: 1 }) is none
  expect missed_by(:u_lutrae, Outcome { instant, reading: :estimate(7.0), count: 1 }) == 8.6
}
