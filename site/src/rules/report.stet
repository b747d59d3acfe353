// The one report that goes to the association.
import ./chart { Letter }
import ./checks
import ./clock
import ./forecast
import ./magnitude
import ./night { Night }
import ./series { Series, look_at, mismatch, series_of }

pub const association = "Lamplighters' Variable Star Association"

const headings: List<Text> = ["Star", "Julian date", "UT", "Mag", "N", "Neighbors", "Remarks"]

// The report has a line for each series, in the order of the times that it gives for them.
pub fn lines_of(night: Night) -> List<Series> {
  claim is_permutation(result, series_of(night))
  claim every i in 1..result.size {
    result[i - 1].outcome().instant <= result[i].outcome().instant
  }

  series_of(night).sorted_by(series => series.outcome().instant)
}

pub fn write(night: Night, observer: Str) -> Text {
  rows = lines_of(night).map(cells)
  body = if rows.is_empty() { ["There's nothing to report yet."] } else { align([headings] + rows) }
  parts = [heading(night, observer), body, notes(night), legend()]
  parts.filter(part => not part.is_empty()).map(part => part.join("\n")).join("\n\n") + "\n"
}

fn heading(night: Night, observer: Str) -> List<Text> {
  [
    association.upper_ascii(),
    "Observer  {if observer.is_blank() { "(not given)" } else { observer.trim() }}",
    "Night     {clock.night_text(night.evening)}, clock on {clock.offset_text(night.offset)}",
  ]
}

fn cells(series: Series) -> List<Text> {
  outcome = series.outcome()
  [
    series.star.short,
    "{clock.julian_date(outcome.instant)}",
    clock.universal_text(outcome.instant),
    magnitude_text(series),
    "{outcome.count}",
    neighbors(series).map(letter => letter.label).join(""),
    remarks(series).join("; "),
  ]
}

// Observers write "<" for "fainter than", and ":" for "uncertain".
pub fn magnitude_text(series: Series) -> Text {
  match series.outcome().reading {
    :estimate(mean) => magnitude.in_tenths(mean) + (if series.agrees() { "" } else { ":" })
    :limit(limit) => "<{magnitude.in_tenths(limit)}"
  }
}

// Only the neighbors that the magnitude rests on.
fn neighbors(series: Series) -> List<Letter> {
  reading = series.outcome().reading
  used = series.looks.filter(look => if reading is :limit(_) {
    look.reading == reading
  } else {
    look.was_seen()
  })

  Letter.all.filter(letter => used.any(look => look.entry.seen.sighting.uses(letter)))
}

fn remarks(series: Series) -> List<Text> {
  outcome = series.outcome()
  var found = List<Text>()
  if outcome.reading is :limit(_) { found.push("not seen") }
  if not series.agrees() {
    found.push("looks differ by {mismatch(series.readings())}")
  } else if forecast.missed_by(series.star, outcome) is some(expected) {
    found.push("forecast {magnitude.in_tenths(expected)}")
  }

  if series.has_daytime_look() { found.push("daytime") }
  found
}

fn notes(night: Night) -> List<Text> {
  var found = List<Text>()
  if checks.open_date_doubt(night) is not none { found.push("The night's date is in doubt.") }
  left_out = night.entries.count(entry => look_at(night, entry) is none)
  if left_out > 0 {
    found.push(
      "Left out: {left_out} of {night.entries.size.with_noun("entry", "entries")} in the log."
    )
  }

  found
}

fn legend() -> List<Text> {
  ["< fainter than    : uncertain    N looks behind the figure"]
}

// Pads each cell to the width of its column.
fn align(rows: [List<Text>]) -> List<Text> {
  widths = List.filled_by(headings.size, column => rows.map(row => row[column].size).max() else 0)
  rows.map(row => {
    padded = List.filled_by(row.size, column => row[column].pad_end(widths[column]))
    Text(padded.join("  ").trim())
  })
}
