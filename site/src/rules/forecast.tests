import ./helpers { evening }

fn at(date: Str, hours: Int, minutes: Int) -> Instant {
  clock.instant_of(evening(date), hours * 60 + minutes, 0)
}

test "U Lutrae is eclipsed for six hours, every 2.9 days" {
  expect expected(:u_lutrae, at("2026-12-11", 20, 0)) == 8.6
  expect expected(:u_lutrae, at("2026-12-11", 23, 30)) == 10.6
  expect expected(:u_lutrae, at("2026-12-11", 3, 0)) == 8.6
  expect expected(:u_lutrae, at("2026-11-12", 23, 30)) == 10.6
}

test "W Fusi goes from 6.9 to 8.3" {
  expect expected(:w_fusi, at("2026-12-11", 2, 24)) == 6.9
  expect expected(:w_fusi, at("2026-12-14", 7, 41)) == 8.3
}

test "a limit is a surprise only if the star should have been seen" {
  instant = at("2026-12-11", 20, 0)
  expect missed_by(:u_lutrae, Outcome { instant, reading: :limit(11.0), count: 1 }) == 8.6
  expect missed_by(:u_lutrae, Outcome { instant, reading: :limit(7.0), count: 1 }) is none
  expect missed_by(:u_lutrae, Outcome { instant, reading: :estimate(7.0), count: 1 }) == 8.6
}

test "R Lucernae goes from 7.6 to 11.8 and back in 287 days" {
  expect expected(:r_lucernae, at("2026-09-11", 0, 0)) == 7.6
  expect expected(:r_lucernae, at("2026-11-29", 22, 12)) == 9.7
  expect expected(:r_lucernae, at("2027-02-16", 20, 24)) == 11.8
  expect expected(:r_lucernae, at("2027-04-21", 10, 12)) == 9.7
  expect expected(:r_lucernae, at("2027-06-25", 0, 0)) == 7.6
}

test "a star may be 0.6 from its forecast, and R Lucernae 1.0" {
  (star, allowed) = each((Star.r_lucernae, 100), (Star.w_fusi, 60), (Star.u_lutrae, 60))
  instant = at("2026-12-11", 20, 0)
  forecast = expected(star, instant) else panic("these stars have forecasts")
  for off in [-allowed - 1, -allowed, allowed, allowed + 1] {
    seen = Magnitude.units(forecast.units + off)
    as_estimate = missed_by(star, Outcome { instant, reading: :estimate(seen), count: 1 })
    as_limit = missed_by(star, Outcome { instant, reading: :limit(seen), count: 1 })
    expect (as_estimate == forecast) == (off.abs() > allowed)
    expect (as_limit == forecast) == (off > allowed)
  }
}
