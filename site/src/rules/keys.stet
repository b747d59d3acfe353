// The keys by which a night remembers the checks that were overruled. A key spells out the facts
// behind a check, so one that was overruled returns if they change.
//
// Keys are saved with the nights, so their wording must never change, or every saved night would be
// asked again. That goes for `notebook.write_line` and `clock.offset_text` too, which they quote.
import ./clock { Evening }
import ./night { Entry, Night }
import ./notebook
import ./series { Series }

// `early` has the entries that the date puts in the future.
pub fn date(night: Night, early: [Entry]) -> Text { "date {night.evening}: {listed(early)}" }

pub fn daytime(entry: Entry) -> Text { "daytime: {listed([entry])}" }

pub fn reversed(entry: Entry) -> Text { "reversed: {listed([entry])}" }

pub fn disagreement(entries: [Entry]) -> Text { "disagreement: {listed(entries)}" }

pub fn surprise(night: Night, entries: [Entry]) -> Text {
  "surprise {night.evening} {clock.offset_text(night.offset)}: {listed(entries)}"
}

pub fn same_evening(night: Night, others: [Text]) -> Text {
  "same evening {night.evening} {others.join(" ")}: "
}

pub fn jump(
  earlier_evening: Evening,
  earlier: Series,
  later_evening: Evening,
  later: Series,
) -> Text {
  "jump: {reported(earlier_evening, earlier)}, {reported(later_evening, later)}"
}

fn listed(entries: [Entry]) -> Text {
  entries.map(entry => "{entry.id} {notebook.write_line(entry.seen)}").join(", ")
}

// A line is known by what the report says of it, since a join gives its entries new ids.
fn reported(evening: Evening, line: Series) -> Text {
  outcome = line.outcome()
  neighbors = line.neighbors().map(letter => letter.label).join("")
  "{evening} {outcome.instant} {outcome.reading.magnitude()} {outcome.count} {neighbors}"
}
