// A star's lines from the reports of all the kept nights.
import ./chart { Star }
import ./clock { Evening, Instant }
import ./magnitude { Magnitude }
import ./night { Night }
import ./report
import ./season { Season }
import ./series { Series }

pub table Kind | label: Str {
  sure         | "Sure"
  uncertain    | "Uncertain"
  limit        | "Fainter than"
}

// A line of a night's report. The other fields are worked out from `line` once, since there may be
// thousands to go through.
pub data Point {
  night_id: Text,
  evening: Evening,
  line: Series,
  instant: Instant,
  magnitude: Magnitude,
  kind: Kind,
}

pub fn point_of(night_id: Text, evening: Evening, line: Series) -> Point {
  claim (result.night_id, result.evening, result.line) == (night_id, evening, line)
  claim result.instant == line.outcome().instant
  claim result.magnitude == line.outcome().reading.magnitude()
  claim (result.kind == :limit) == every look in line.looks { look.reading is :limit(_) }
  claim result.kind == :limit or (result.kind == :sure) == line.is_sure()

  outcome = line.outcome()
  kind: Kind = if outcome.reading is :limit(_) {
    :limit
  } else if line.is_sure() {
    :sure
  } else {
    :uncertain
  }

  Point {
    night_id,
    evening,
    line,
    instant: outcome.instant,
    magnitude: outcome.reading.magnitude(),
    kind,
  }
}

fn points_in(night: Night, id: Text, star: Star) -> List<Point> {
  lines = report.lines_of(night).filter(line => line.star == star)
  lines.map(line => point_of(id, night.evening, line))
}

// They're in order of time, and the same whichever order the nights were read in.
pub fn points_of(season: Season, star: Star) -> List<Point> {
  // Each is a line of that star in a kept night's report, so none is the example's.
  claim every point in result {
    season.kept.get(point.night_id) is some(log)
      and report.lines_of(log.night).has(point.line)
      and point.line.star == star
      and point == point_of(point.night_id, log.night.evening, point.line)
  }

  claim every id, log in season.kept {
    every line in report.lines_of(log.night) {
      if line.star == star { result.has(point_of(id, log.night.evening, line)) }
    }
  }

  claim every i in 1..result.size { result[i - 1].instant <= result[i].instant }

  points = season.kept.keys().sorted().flat_map(id => points_in(season.kept[id].night, id, star))
  points.sorted_by(point => point.instant)
}

pub fn Point.days_from(self, evening: Evening) -> Int {
  (Int(@evening.day_number()) - Int(evening.day_number())).abs()
}
