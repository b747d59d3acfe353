// Reads lines as an observer writes them at the telescope, such as "R Luc 23:40 B(3)V(2)D".
import ./chart { Letter, Star }
import ./clock
import ./magnitude
import ./night { Night, Observation }
import ./sighting { Comparison, Sighting }

pub table Misread | advice: Str {
  star            | "Begin with a star: R Luc, W Fus, U Lut or SS Ard."
  time            | "After the star, give a time such as 23:40."
  sighting        | "End with a comparison such as B(3)V(2)D, or a limit such as <E."
}

// What a page of lines holds. Each line that can't be read is listed by its number.
pub data Page { observations: List<Observation> = [], misread: List<(Int, Misread)> = [] }

// Blank lines are skipped, and so are lines that repeat another or are in the log already.
pub fn parse_page(text: Str, night: Night) -> Page {
  var page = Page {}
  for index, line in text.lines() {
    if line.is_blank() { continue }
    seen = parse_line(line) catch problem {
      page.misread.push((index + 1, problem))
      continue
    }

    if not night.has(seen) and not page.observations.has(seen) { page.observations.push(seen) }
  }

  page
}

// Case and extra spaces don't matter, and the brackets can be left out.
pub fn parse_line(line: Str) -> Observation {
  text = line.trim().upper_ascii().replace("\t", " ")
  (star, after_star) = cut_star(text) else fail Misread.star
  (time, after_time) = cut_time(after_star) else fail Misread.time
  sighting = parse_sighting(after_time) else fail Misread.sighting
  Observation { star, time, sighting }
}

// Saved keys quote this, so its wording must never change.
pub fn write_line(seen: Observation) -> Text {
  "{seen.star.short} {clock.time_text(seen.time)} {seen.sighting.notation()}"
}

fn cut_star(text: Str) -> (Star, Text)? {
  words = text.words().list()
  [letters, constellation, ..] = words else return none
  name = "{letters} {constellation}"
  star =
    try Star.all.first_where(it => name == it.title.upper_ascii() or name == it.short.upper_ascii())
  (star, words[2..].join(" "))
}

fn cut_time(text: Str) -> (clock.ClockTime, Text)? {
  (time, rest) = clock.respell_am_pm(text).replace(" AM", "AM").replace(" PM", "PM").cut(' ')
  (try clock.parse_time(time), rest else "")
}

// A bracket is as good as a space, and either may stand around each part but not inside one.
fn parse_sighting(typed: Str) -> Sighting? {
  spaced = typed.replace("(", " ").replace(")", " ")
  text = spaced.trim()
  if text.strip_prefix("<") is some(limit) {
    return Sighting.fainter_than(try parse_letter(limit.bytes))
  }

  (left, some(right)) = text.bytes.cut('V') else return none
  if left.is_empty() or right.is_empty() { return none }
  brighter = try parse_letter(left[..1])
  fainter = try parse_letter(right[right.size - 1..])
  steps =
    try magnitude.steps_of(try parse_count(left[1..]), try parse_count(right[..right.size - 1]))
  if brighter == fainter { return none }
  Sighting.between(Comparison { brighter, steps, fainter })
}

fn parse_letter(text: [u8]) -> Letter? {
  Letter.all.first_where(it => it.label.bytes == text.trim())
}

fn parse_count(text: [u8]) -> Int? { (try text.utf8()).trim().parse_digits(10) }
