// What there is to draw around each variable, beyond the stars that the checks know about.
import random
import ./chart { Letter, Spot, Star, chart_size }
import ./clock { Instant }
import ./forecast
import ./magnitude { Magnitude }

pub const middle = chart_size / 2

// The practice telescope shows nothing fainter than this.
const faintest_visible: Magnitude = 13.6

// Each step in magnitude shrinks a dot by the same ratio, as it dims a star by the same ratio.
pub fn dot_radius(star: Star, brightness: Magnitude) -> F64 {
  (first, last) = (star.magnitude_of(:a), star.magnitude_of(:f))
  along = F64(brightness.units - first.units) / F64(last.units - first.units)
  9.0 * F64(0.27).pow(along)
}

// The lookalikes, and a scattering of faint stars that's the same on every visit.
pub fn unlettered(star: Star) -> List<Spot> {
  var spots = Letter.all.filter_map(letter => chart.lookalike(star, letter))
  taken = spots + Letter.all.map(letter => chart.neighbor(star, letter))
  (first, last) = (star.magnitude_of(:a).units, star.magnitude_of(:f).units)

  var rng = random.new(Int(star) + 11)
  for _ in 0..130 {
    (x, y) = (rng.below(chart_size), rng.below(chart_size))
    units = last + rng.below(last - first)
    if is_near(x, y, middle, middle) or taken.any(it => is_near(x, y, it.x, it.y)) { continue }
    spots.push(Spot { x, y, magnitude: Magnitude.units(units) })
  }

  spots
}

// This leaves room for a label on the right.
fn is_near(x: Int, y: Int, star_x: Int, star_y: Int) -> Bool {
  -24 < x - star_x < 64 and (y - star_y).abs() < 24
}

// How the variable looks in the practice eyepiece, or none if it's too faint to see.
pub fn in_eyepiece(star: Star, instant: Instant) -> Magnitude? {
  brightness = forecast.expected(star, instant) else dwarf_nova(instant)
  if brightness <= faintest_visible { brightness } else { none }
}

// It erupts every 23 days and then fades, though the association doesn't know that.
fn dwarf_nova(instant: Instant) -> Magnitude {
  days_since = 23.0 * forecast.phase(instant, 2_461_392.0, 23.0)
  Magnitude.units((1040.0 + 35.0 * days_since).to_int_clamped(0, 1500))
}
