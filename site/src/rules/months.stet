// A star's mean magnitude for each month, from the points of its light curve.
import time { YearMonth }
import ./curve { Point }
import ./magnitude { Magnitude }

// `count` is how many lines are behind the mean. There's no mean if the star was never seen.
pub data Row { month: YearMonth, mean: Magnitude?, count: Int, is_uncertain: Bool }

// The latest month is first.
pub fn rows_of(points: [Point]) -> List<Row> {
  months = Set.of(points.map(point => point.evening.year_month())).keys()
  months.sorted_by(month => (-month.year, -month.month)).map(month => row_of(month, points))
}

fn row_of(month: YearMonth, points: [Point]) -> Row {
  seen = points.filter(point => point.evening.year_month() == month and point.kind != :limit)
  Row {
    month,
    mean: if seen.is_empty() { none } else { magnitude.average(seen.map(it => it.magnitude)) },
    count: seen.size,
    is_uncertain: seen.any(point => point.kind == :uncertain),
  }
}

// Such as "February 2027".
pub fn Row.name(self) -> Text { "{time.month_names[@month.month - 1]} {@month.year}" }

// It's written as a report's line is.
pub fn Row.mean_text(self) -> Text {
  mean = @mean else return "Not seen"
  magnitude.in_tenths(mean) + (if @is_uncertain { ":" } else { "" })
}
