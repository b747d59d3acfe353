// How bright the association expects each star to be. A forecast only ever raises a doubt, and
// never changes an estimate.
import ./chart { Star }
import ./clock { Instant }
import ./magnitude { Magnitude }
import ./series { Outcome }

// The epochs are Julian dates, and the periods are in days. Nobody can forecast a dwarf nova.
pub fn expected(star: Star, instant: Instant) -> Magnitude? {
  brightness = match star {
    :r_lucernae => 7.6 + 4.2 * pulse(phase(instant, 2_461_295.5, 287.0), 0.55)
    :w_fusi => 6.9 + 1.4 * pulse(phase(instant, 2_461_386.6, 4.6), 0.7)
    :u_lutrae => 8.6 + 2.0 * eclipse(phase(instant, 2_461_386.479, 2.9), 0.043)
    :ss_ardeae => return none
  }

  Magnitude.units((brightness * 100.0).round().to_int_clamped(0, 2000))
}

// How far a star may be from its forecast. A red giant never repeats itself exactly.
table leeway(star: Star) -> Magnitude {
  :r_lucernae => 1.0
  else        => 0.6
}

// Gives the forecast, if the outcome is too far from it. A limit only surprises if the star should
// have been easy to see.
pub fn missed_by(star: Star, outcome: Outcome) -> Magnitude? {
  forecast = try expected(star, outcome.instant)
  is_off = match outcome.reading {
    :estimate(estimate) => magnitude.distance(estimate, forecast) > leeway(star)
    :limit(limit) => limit > forecast + leeway(star)
  }

  if is_off { forecast } else { none }
}

// How far through its cycle a star is, from 0 to 1.
pub fn phase(instant: Instant, epoch: F64, period: F64) -> F64 {
  day = F64(clock.julian_date(instant).units) / 10_000.0
  ((day - epoch) / period).floor_mod(1.0)
}

// Fades from 0 to 1 over the first part of the cycle, and brightens again over the rest.
fn pulse(at: F64, fading_part: F64) -> F64 {
  ease(if at < fading_part { at / fading_part } else { (1.0 - at) / (1.0 - fading_part) })
}

// This is 1 at the middle of the eclipse, which begins the cycle, and 0 outside it.
fn eclipse(at: F64, half_width: F64) -> F64 { ease(max(0.0, 1.0 - min(at, 1.0 - at) / half_width)) }

fn ease(fraction: F64) -> F64 { (1.0 - (180.0 * fraction).to_radians().cos()) / 2.0 }
