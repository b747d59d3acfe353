// A star's lines from the reports of all the kept nights.
import ./chart { Star }
import ./clock { Evening, Instant }
import ./magnitude { Magnitude }
import ./marks { Kind }
import ./night { Night }
import ./report
import ./season { Season }
import ./series { Series }

// A line of a night's report. The other fields are worked out from `line` once, since there may be
// thousands to go through.
pub data Point {
  night_id: Text,
  evening: Evening,
  line: Series,
  instant: Instant,
  magnitude: Magnitude,
  kind: Kind,
}

pub fn point_of(night_id: Text, evening: Evening, line: Series) -> Point {
  claim (result.night_id, result.evening, result.line) == (night_id, evening, line)
  claim result.instant == line.outcome().instant
  claim result.magnitude == line.outcome().reading.magnitude()
  claim (result.kind == :limit) == every look in line.looks { look.reading is :limit(_) }
  claim result.kind == :limit or (result.kind == :sure) == line.is_sure()

  outcome = line.outcome()
  Point {
    night_id,
    evening,
    line,
    instant: outcome.instant,
    magnitude: outcome.reading.magnitude(),
    kind: line.kind(),
  }
}

fn points_in(night: Night, id: Text, star: Star) -> List<Point> {
  claim every line in report.lines_of(night) {
    if line.star == star { has_line(result, id, line) }
  }

  lines = report.lines_of(night).filter(line => line.star == star)
  lines.map(line => point_of(id, night.evening, line))
}

// They're in order of time, and the same whichever order the nights were read in.
pub fn points_of(season: Season, star: Star) -> List<Point> {
  // Each is a line of that star in a kept night's report, so none is the example's.
  claim every point in result {
    season.kept.get(point.night_id) is some(log)
      and report.lines_of(log.night).has(point.line)
      and point.line.star == star
      and point == point_of(point.night_id, log.night.evening, point.line)
  }

  claim every id, log in season.kept {
    every line in report.lines_of(log.night) {
      if line.star == star { has_line(result, id, line) }
    }
  }

  claim every i in 1..result.size { result[i - 1].instant <= result[i].instant }

  ids = season.kept.keys().sorted()
  points = ids.flat_map(id => points_in(season.kept[id].night, id, star))
  prove every id, log in season.kept { ids.has(id) and identical(season.kept[id], log) }
  prove every id in ids {
    every point in points_in(season.kept[id].night, id, star) { points.has(point) }
  }

  prove every id, log in season.kept {
    every line in report.lines_of(log.night) {
      if line.star == star {
        has_line(points_in(log.night, id, star), id, line) and has_line(points, id, line)
      }
    }
  }

  points.sorted_by(point => point.instant)
}

spec fn has_line(points: [Point], id: Text, line: Series) -> Bool {
  any point in points { point.night_id == id and point.line == line }
}

pub fn Point.days_from(self, evening: Evening) -> Int {
  (Int(@evening.day_number()) - Int(evening.day_number())).abs()
}

pub const days_nearby = 15

// A night's points are all in or all out, whichever side of midnight they're on.
pub fn near(points: [Point], evening: Evening) -> List<Point> {
  spec day = Int(evening.day_number())
  claim result == points.filter(it => day - 15 <= it.evening.day_number() <= day + 15)

  points.filter(point => point.days_from(evening) <= days_nearby)
}

// One side of the plot, which is marked `count` times after `from`.
pub data Axis { from: Int, step: Int, count: Int } where step > 0 and count > 0

// It takes in `low` and `high`, with at most `max_count` steps, each of a whole number of units.
fn axis_over(low: Int, high: Int, unit: Int, max_count: Int) -> Axis {
  require low <= high and unit > 0 and max_count > 0

  from = low.floor_div(unit) * unit
  units = (high - from) / unit + 1
  units_a_step = units.ceil_div(max_count)
  Axis { from, step: units_a_step * unit, count: units.ceil_div(units_a_step) }
}

pub fn Axis.marks(self) -> List<Int> { List.filled_by(@count + 1, i => @from + i * @step) }

// As a percentage of the way along.
pub fn Axis.place_of(self, value: Int) -> F64 { 100.0 * F64(value - @from) / F64(@count * @step) }

// Instants run across, and are marked at noons, where Julian dates are whole. Magnitudes run down,
// in hundredths, so brighter is higher.
pub data Frame { across: Axis, down: Axis }

pub fn frame_of(points: [Point]) -> Frame? {
  instants = points.map(point => Int(point.instant) - clock.noon)
  magnitudes = points.map(point => Int(point.magnitude.units))
  days = axis_over(try instants.min(), try instants.max(), clock.minutes_a_day, 4)
  Frame {
    across: Axis { ..days, from: days.from + clock.noon },
    down: axis_over(try magnitudes.min(), try magnitudes.max(), 50, 6),
  }
}
