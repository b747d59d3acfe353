// A star's mean magnitude for each month, from the points of its light curve.
import time { YearMonth }
import ./curve { Point }
import ./magnitude { Magnitude }
import ./marks

// `count` is how many lines are behind the mean. There's no mean if the star was never seen.
pub data Row { month: YearMonth, mean: Magnitude?, count: Int, is_uncertain: Bool }

// The latest month is first.
pub fn rows_of(points: [Point]) -> List<Row> {
  claim every row in result {
    row == row_of(row.month, points) and any point in points { is_in(point, row.month) }
  }

  claim every point in points {
    any row in result { is_in(point, row.month) }
  }

  claim every i in 1..result.size {
    (above, below) = (result[i - 1].month, result[i].month)
    above.year * 12 + above.month > below.year * 12 + below.month
  }

  months = Set.of(points.map(point => point.evening.year_month())).keys()
  months.sorted_by(month => (-month.year, -month.month)).map(month => row_of(month, points))
}

fn row_of(month: YearMonth, points: [Point]) -> Row {
  spec lines = estimates_in(month, points)
  claim result.month == month and result.count == lines.size
  claim result.is_uncertain == any line in lines { line.kind == :uncertain }
  claim (result.mean is none) == lines.is_empty()

  // It's to the nearest tenth, and a half goes to the fainter.
  claim if result.mean is some(mean) {
    error = mean.units * lines.size - lines.sum(line => line.magnitude.units)
    mean.units % 10 == 0 and -5 * lines.size < error <= 5 * lines.size
  }

  seen = points.filter(point => point.evening.year_month() == month and point.kind != :limit)
  Row {
    month,
    mean: if seen.is_empty() { none } else { magnitude.average(seen.map(it => it.magnitude)) },
    count: seen.size,
    is_uncertain: seen.any(point => point.kind == :uncertain),
  }
}

spec fn is_in(point: Point, month: YearMonth) -> Bool {
  point.evening.year == month.year and point.evening.month == month.month
}

spec fn estimates_in(month: YearMonth, points: [Point]) -> [Point] {
  points.filter(point => is_in(point, month) and point.kind is :sure | :uncertain)
}

// No limit, no line of another month and no change of order can move a month's row.
pub proof fn a_row_rests_on_its_own_estimates(month: YearMonth, points: [Point], others: [Point]) {
  require is_permutation(estimates_in(month, points), estimates_in(month, others))
  claim row_of(month, points) == row_of(month, others)
}

// Such as "February 2027".
pub fn Row.name(self) -> Text { "{time.month_names[@month.month - 1]} {@month.year}" }

// It's written as a report's line is.
pub fn Row.mean_text(self) -> Text {
  claim if @mean is some(mean) and mean.units % 10 == 0 {
    figure = "{mean.units / 100}.{mean.units / 10 % 10}"
    result == if @is_uncertain { "{figure}:" } else { figure }
  }

  mean = @mean else return "Not seen"
  marks.write(mean, if @is_uncertain { :uncertain } else { :sure })
}
