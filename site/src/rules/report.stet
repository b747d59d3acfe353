// The one report that goes to the association.
import ./chart { Letter }
import ./clock { minutes_after_noon }
import ./dates
import ./forecast
import ./magnitude
import ./marks
import ./night { Entry, Night, Observation, Zone }
import ./seam
import ./series { Series, are_repeats, is_drawn_from, look_at, series_of }

pub const association = "Lamplighters' Variable Star Association"

const headings: List<Text> = ["Star", "Julian date", "UT", "Mag", "N", "Neighbors", "Remarks"]

// The report has a line for each series, in the order of the times that it gives for them. Outside
// the notebook, where lines are typed, a "line" always means one of these.
pub fn lines_of(night: Night) -> List<Series> {
  claim is_permutation(result, series_of(night))
  claim every line in result { is_drawn_from(line, night) and are_repeats(line) }
  claim every i in 1..result.size {
    result[i - 1].outcome().instant <= result[i].outcome().instant
  }

  series_of(night).sorted_by(series => series.outcome().instant)
}

// If all of one line's looks came before some minute of the night and none of another's did, the
// first is printed above the second, with an earlier Julian date. That minute may be midnight.
pub proof fn the_report_keeps_true_order(night: Night, earlier: Int, later: Int, minute: Int) {
  spec lines = lines_of(night)

  require 0 <= earlier < lines.size and 0 <= later < lines.size
  require every look in lines[earlier].looks { minutes_after_noon(look.entry.seen.time) < minute }
  require every look in lines[later].looks { minutes_after_noon(look.entry.seen.time) >= minute }

  claim earlier < later
  claim clock.julian_date(lines[earlier].outcome().instant)
    < clock.julian_date(lines[later].outcome().instant)

  noon = Int(night.evening.day_number()) * 24 * 60 + 12 * 60 - night.offset
  series.a_series_is_timed_among_its_looks(lines[earlier], noon, noon + minute - 1)
  series.a_series_is_timed_among_its_looks(lines[later], noon + minute, noon + 24 * 60)
}

// A line's magnitude is never outside the brightest and the faintest of the neighbors that its star
// was compared with. It's in whole tenths, so printing it doesn't round it again.
pub proof fn a_line_stays_between_its_neighbors(
  night: Night,
  line: Series,
  brightest: Letter,
  faintest: Letter,
) {
  require lines_of(night).has(line)

  spec from = line.star.magnitude_of(brightest)
  spec to = line.star.magnitude_of(faintest)

  require every look in line.looks {
    if look.entry.seen.sighting is :between(comparison) {
      Int(brightest) <= Int(comparison.brighter) and Int(comparison.fainter) <= Int(faintest)
    }
  }

  claim if line.outcome().reading is :estimate(mean) { from <= mean <= to }
  claim line.outcome().reading.magnitude().units % 10 == 0

  prove is_drawn_from(line, night) and are_repeats(line)
  prove every look in line.looks { look.entry.reading() == look.reading }
  prove every look in line.looks {
    if look.reading is :estimate(estimate) { from <= estimate <= to }
  }

  prove from.units % 10 == 0 and to.units % 10 == 0
  estimates = line.looks.filter(look => look.reading is :estimate(_))
  sum_bounds(estimates, look => look.reading.magnitude().units, from.units, to.units)
}

// An estimate never goes out as sure if another of its star, within that star's minutes, is over
// three tenths from it. It doesn't matter which lines they fall in, or what's been overruled.
pub proof fn estimates_at_odds_never_go_out_as_sure(
  night: Night,
  line: Series,
  one: Entry,
  other: Entry,
) {
  require lines_of(night).has(line) and any look in line.looks { look.entry == one }
  require night.entries.has(other) and not other.is_set_aside and not night.is_in_future(other)
  require other.seen.star == one.seen.star
  require (night.instant_of(other) - night.instant_of(one)).abs() <= one.seen.star.repeat_minutes
  require one.reading() is some(:estimate(first))
    and other.reading() is some(:estimate(second))
    and (first.units - second.units).abs() > 30

  claim magnitude_text(line).ends_with(":")

  // No usable entry is lost, so the other is in some line too.
  all_series = series_of(night)
  prove all_series.has(line)
  prove series.times_used(other, all_series) == 1
  prove any its_line in all_series {
    any look in its_line.looks { look.entry == other }
  }

  prove is_drawn_from(line, night) and are_repeats(line)
  look = look_at(night, one) else return
  other_look = look_at(night, other) else return

  prove any it in all_series { it.looks.has(other_look) }
  its_line = all_series.first_where(it => it.looks.has(other_look)) else return
  prove is_drawn_from(its_line, night) and are_repeats(its_line)
  prove line.looks.has(look) and its_line.looks.has(other_look)
  prove (look.instant - other_look.instant).abs() <= line.star.repeat_minutes
  prove seam.contradicts(look, other_look) or seam.contradicts(other_look, look)

  // They're compared inside the line, or else across its end.
  prove if its_line.looks == line.looks { not line.agrees() }
  prove if its_line.looks != line.looks { not seam.agrees_across(line, all_series) }
  prove not line.is_sure()
}

// No correction gets a look reported that's timed over ten minutes after its entry was first typed.
pub proof fn no_correction_reports_a_later_look(night: Night, id: Int, seen: Observation) {
  spec corrected = after_correcting(night, id, seen)
  claim every line in lines_of(corrected) {
    every look in line.looks {
      any first in night.entries {
        first.id == look.entry.id and look.instant - first.typed_at <= 10
      }
    }
  }
}

spec fn after_correcting(night: Night, id: Int, seen: Observation) -> Night {
  var corrected = night
  _ = corrected.correct(id, seen)
  corrected
}

pub fn write(night: Night, zone: Zone, is_example: Bool) -> Text {
  claim if is_example {
    result.starts_with("EXAMPLE: invented looks. Do not send.\n")
  }

  label = if is_example { "EXAMPLE: invented looks. Do not send.\n" } else { "" }
  rows = lines_of(night).map(cells)
  body = if rows.is_empty() { ["There's nothing to report yet."] } else { align([headings] + rows) }
  parts = [heading(night), body, notes(night, zone), legend()]
  label + parts.filter(part => not part.is_empty()).map(part => part.join("\n")).join("\n\n") + "\n"
}

pub fn file_name(night: Night, is_example: Bool) -> Text {
  if is_example { "example-report.txt" } else { "night-report-{night.evening}.txt" }
}

fn heading(night: Night) -> List<Text> {
  observer = night.observer else ""
  [
    association.upper_ascii(),
    "Observer  {if observer.is_blank() { "(not given)" } else { observer.trim() }}",
    "Night     {clock.night_text(night.evening)}, clock on {clock.offset_text(night.offset)}",
  ]
}

fn cells(series: Series) -> List<Text> {
  outcome = series.outcome()
  [
    series.star.short,
    "{clock.julian_date(outcome.instant)}",
    clock.universal_text(outcome.instant),
    magnitude_text(series),
    "{outcome.count}",
    series.neighbors().map(letter => letter.label).join(""),
    remarks(series).join("; "),
  ]
}

// Observers write "<" for "fainter than", and ":" for "uncertain".
pub fn magnitude_text(series: Series) -> Text {
  spec units = series.outcome().reading.magnitude().units
  spec figure = "{units / 100}.{units / 10 % 10}"
  claim if units % 10 == 0 {
    result
      == if every look in series.looks { look.reading is :limit(_) } {
        "<{figure}"
      } else if series.is_sure() {
        figure
      } else {
        "{figure}:"
      }
  }

  marks.write(series.outcome().reading.magnitude(), series.kind())
}

fn remarks(series: Series) -> List<Text> {
  outcome = series.outcome()
  var found = List<Text>()
  if outcome.reading is :limit(_) { found.push("not seen") }
  if not series.is_sure() {
    found.push("looks differ by {series.gap()}")
  } else if forecast.missed_by(series.star, outcome) is some(expected) {
    found.push("forecast {magnitude.in_tenths(expected)}")
  }

  if series.has_daytime_look() { found.push("daytime") }
  found
}

fn notes(night: Night, zone: Zone) -> List<Text> {
  var found = List<Text>()
  if dates.open_doubt(night, zone) is not none { found.push("The night's date is in doubt.") }
  left_out = night.entries.count(entry => look_at(night, entry) is none)
  if left_out > 0 {
    found.push(
      "Left out: {left_out} of {night.entries.size.with_noun("entry", "entries")} in the log."
    )
  }

  found
}

fn legend() -> List<Text> {
  ["< fainter than    : uncertain    N looks behind the figure"]
}

// Pads each cell to the width of its column.
fn align(rows: [List<Text>]) -> List<Text> {
  widths = List.filled_by(headings.size, column => rows.map(row => row[column].size).max() else 0)
  rows.map(row => {
    padded = List.filled_by(row.size, column => row[column].pad_end(widths[column]))
    Text(padded.join("  ").trim())
  })
}
