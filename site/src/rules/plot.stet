// Where things go on the plot of the night. Places are percentages of its width or of a lane's
// height.
import ./chart { Star }
import ./clock { Instant }
import ./forecast
import ./magnitude { Magnitude }
import ./night { Night }

// Whole hours, in minutes as `clock.minute_of_night` counts them.
pub data Span { from: Int, to: Int } where from < to

// The span always takes in midnight, and leaves some room beyond the first and last entries.
pub fn span_of(night: Night) -> Span {
  minutes = night.entries.map(entry => clock.minute_of_night(entry.seen.time))
  first = min(minutes.min() else clock.minutes_a_day, 22 * 60 + 30)
  last = max(minutes.max() else clock.minutes_a_day, 25 * 60 + 30)
  Span { from: (first - 10) / 60 * 60, to: (last + 10).ceil_div(60) * 60 }
}

pub fn Span.x_of(self, minute: Int) -> F64 { 100.0 * F64(minute - @from) / F64(@to - @from) }

pub fn Span.tick_step(self) -> Int { 60 * (@to - @from).ceil_div(10 * 60) }

// The hours to label, which are few enough to read, and always include midnight.
pub fn Span.ticks(self) -> List<Int> {
  hours = List.filled_by((@to - @from) / 60 - 1, i => @from + 60 * (i + 1))
  hours.filter(minute => minute % @tick_step() == 0)
}

// The plot may reach past the noons that bound the night, so this doesn't go by a clock's time,
// which would wrap round there.
pub fn instant_at(night: Night, minute: Int) -> Instant {
  claim result == Int(night.evening.day_number()) * 24 * 60 + minute - night.offset

  midnight = clock.instant_of(night.evening, 0, night.offset)
  midnight + minute - clock.minutes_a_day
}

// Brighter is higher. A lane has the range of its star's chart, with a margin.
pub fn y_of(star: Star, brightness: Magnitude) -> F64 {
  (top, bottom) = (star.magnitude_of(:a).units, star.magnitude_of(:f).units)
  14.0 + 68.0 * F64(brightness.units - top) / F64(bottom - top)
}

// The forecast as the points of a curve, which is empty for a star that has none.
pub fn forecast_curve(star: Star, night: Night, span: Span) -> List<(F64, F64)> {
  minutes = List.filled_by((span.to - span.from) / 10 + 1, i => span.from + 10 * i)
  minutes.filter_map(minute => {
    expected = try forecast.expected(star, instant_at(night, minute))
    (span.x_of(minute), y_of(star, expected))
  })
}
