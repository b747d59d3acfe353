import ./chart { Star }
import ./checks
import ./clock { ClockTime, Evening, Offset }
import ./helpers { next_noon, night_of, one_clock, only_series }
import ./sighting { Sighting }
import ./notebook

test "the report has a line for each series, in true order" {
  var night = night_of([
    "SS Ard 00:40 <E",
    "R Luc 23:00 D4V7E",
    "R Luc 23:06 D1V5F",
    "R Luc 23:20 <A",
    "SS Ard 00:45 <F",
    "W Fus 01:30 A1V1B",
    "W Fus 01:34 B1V1C",
    "W Fus 03:00 C1V1A",
    "U Lut 23:02 A1V1B",
  ])
  night.offset = 60
  night.observer = " Ada Okafor "
  expect write(night, one_clock, false) == """
    LAMPLIGHTERS' VARIABLE STAR ASSOCIATION
    Observer  Ada Okafor
    Night     11–12 December 2026, clock on UTC+1

    Star    Julian date   UT                Mag    N  Neighbors  Remarks
    U Lut   2461386.4181  2026-12-11 22:02  8.6    1  AB         forecast 9.6
    R Luc   2461386.4188  2026-12-11 22:03  10.2   2  DEF
    SS Ard  2461386.4896  2026-12-11 23:45  <13.4  1  F          not seen
    W Fus   2461386.5222  2026-12-12 00:32  7.0:   2  ABC        looks differ by 0.40

    The night's date is in doubt.
    Left out: 1 of 9 entries in the log.

    < fainter than    : uncertain    N looks behind the figure

    """
}

test "looks that disagree aren't also held against the forecast" {
  expect remarks(only_series(["R Luc 22:00 A1V1B"])) == ["forecast 10.2"]
  expect remarks(only_series(["R Luc 22:00 A1V1B", "R Luc 22:05 B1V1C"]))
    == ["looks differ by 0.85"]
}

test "an entry in the future is counted among those left out" {
  night = night_of(["SS Ard 02:00 <F", "SS Ard 04:00 <F"], typed_at: next_noon() - 9 * 60)
  expect notes(night, one_clock)
    == ["The night's date is in doubt.", "Left out: 1 of 2 entries in the log."]
}

expect write(night_of([]), one_clock, false).contains("Observer  (not given)")
expect write(night_of([]), one_clock, false).contains("There's nothing to report yet.")

// The rest of this file is a plain model of the report, written from README.md. It goes from typed
// lines to printed rows, and so covers the reading and the printing, where the proofs stop. It has
// to share nothing with the code but the charts.

// Looks fall close together, so that they often form a series.
type MinutesOut = Int where -40 <= it <= 40
data Jotting { star: Star, minutes_out: MinutesOut, sighting: Sighting }

// `minute` counts from the evening's noon.
data Plain { star: Star, minute: Int, hundredths: Int, is_limit: Bool, letters: List<Letter> }

fn typed_line(jotting: Jotting, time: Int) -> Text {
  ending = match jotting.sighting {
    :fainter_than(letter) => "<{letter.name}"
    :between(it) =>
      "{it.brighter.name}{it.steps.from_brighter}v{it.steps.from_fainter}{it.fainter.name}"
  }

  "{jotting.star.title} {time / 60}:{(time % 60).zero_pad(2)} {ending}"
}

// Halves are exact in a float, and go up.
fn nearest(top: Int, bottom: Int) -> Int {
  (F64(top) / F64(bottom) + 0.5).floor().to_int() else panic("that isn't a number")
}

fn plain_look(jotting: Jotting, time: Int) -> Plain? {
  (star, minute) = (jotting.star, if time >= 720 { time - 720 } else { time + 720 })
  match jotting.sighting {
    :fainter_than(letter) => {
      hundredths = chart.neighbor(star, letter).magnitude.units
      Plain { star, minute, hundredths, is_limit: true, letters: [letter] }
    }
    :between(it) => {
      from = chart.neighbor(star, it.brighter).magnitude.units
      to = chart.neighbor(star, it.fainter).magnitude.units
      if from > to { return none }
      (a, b) = (it.steps.from_brighter, it.steps.from_fainter)
      hundredths = nearest(from * b + to * a, a + b)
      Plain { star, minute, hundredths, is_limit: false, letters: [it.brighter, it.fainter] }
    }
  }
}

fn plain_span(star: Star) -> Int {
  if star == :u_lutrae { 10 } else { 30 }
}

fn plain_groups(looks: [Plain]) -> List<List<Plain>> {
  var left = looks.sorted_by(look => look.minute), groups = List<List<Plain>>()
  while copy left.first() is some(first) {
    span = plain_span(first.star)
    estimates = left.filter(look => look.star == first.star and not look.is_limit)
    start = estimates.map(look => look.minute).first_where(minute => minute <= first.minute + span)
    until = (start else first.minute) + span
    groups.push(left.filter(look => look.star == first.star and look.minute <= until))
    left.retain(look => look.star != first.star or look.minute > until)
  }

  groups
}

// A limit only says that the star was no brighter.
fn plain_conflict(one: Plain, other: Plain) -> Int {
  (brighter, fainter) = if one.hundredths < other.hundredths { (one, other) } else { (other, one) }
  if brighter.is_limit { 0 } else { fainter.hundredths - brighter.hundredths }
}

fn are_close(one: Plain, other: Plain) -> Bool {
  one.star == other.star and (one.minute - other.minute).abs() <= plain_span(one.star)
}

fn plain_gap(group: [Plain], looks: [Plain]) -> Int {
  var worst = 0
  for one in group {
    for other in looks {
      if group.has(other) or are_close(one, other) {
        worst = max(worst, plain_conflict(one, other))
      }
    }
  }

  worst
}

// The Julian day that begins at this date's noon, by Fliegel and Van Flandern's formula.
fn julian_day(date: Evening) -> Int {
  (year, month, day) = (Int(date.year), Int(date.month), Int(date.day))
  shift = (month - 14) / 12
  1461 * (year + 4800 + shift) / 4
    + 367 * (month - 2 - 12 * shift) / 12
    - 3 * ((year + 4900 + shift) / 100) / 4
    + day
    - 32075
}

// A row, with the minute that it's sorted by. Its only remark is the one on looks that differ.
fn plain_row(group: [Plain], gap: Int, evening: Evening, offset: Int) -> (Int, Text) {
  seen = group.filter(look => not look.is_limit)
  faintest = group.map(look => look.hundredths).max() else panic("a group isn't empty")
  used = if seen.is_empty() { group.filter(look => look.hundredths == faintest) } else { seen }
  counted = if seen.is_empty() { used[..1] } else { used[..] }

  minute = nearest(counted.sum(look => look.minute), counted.size)
  day = nearest((minute - offset) * 10_000, 1440) + julian_day(evening) * 10_000
  universal = 720 + minute - offset
  date = evening.plus_days(universal.floor_div(1440)) else panic("that day is in the calendar")
  (hours, minutes) = (universal.floor_mod(1440) / 60, universal.floor_mod(60))
  when =
    "{day / 10_000}.{(day % 10_000).zero_pad(4)} {date} {hours.zero_pad(2)}:{minutes.zero_pad(2)}"

  tenths = nearest(counted.sum(look => look.hundredths), 10 * counted.size)
  figure = (if seen.is_empty() { "<" } else { "" })
    + (F64(tenths) / 10.0).to_fixed(1)
    + (if gap > 30 and not seen.is_empty() { ":" } else { "" })
  letters = Letter.all.filter(letter => used.any(look => look.letters.has(letter)))
  neighbors = letters.map(letter => letter.name.upper_ascii()).join("")
  remark = if gap > 30 { "looks differ by {(F64(gap) / 100.0).to_fixed(2)}" } else { "" }
  (minute, "{group[0].star.short} {when} {figure} {counted.size} {neighbors} {remark}")
}

// A printed row, without the remarks that the model leaves out.
fn modeled_part(row: Str) -> Text {
  words = row.words().list()
  remarks = words[8..].join(" ")
  kept = remarks.split_text("; ").list().filter(remark => remark.starts_with("looks differ"))
  "{words[..8].join(" ")} {kept.join("; ")}"
}

test "typed lines give the rows that a plain model does" (
  jottings: List<Jotting>,
  any_time: ClockTime,
  evening: Evening,
  offset: Offset,
) {
  // Around midnight, around the noon at which a night ends and begins, and anywhere else.
  around = each(0, 720, any_time)
  var lines = List<Text>(), looks = List<Plain>()

  // Looks at a single star often meet across the end of a series.
  is_one_star = each(false, true)
  for drawn in jottings {
    jotting = if is_one_star { Jotting { ..drawn, star: jottings[0].star } } else { drawn }
    time = (around + jotting.minutes_out).floor_mod(1440)
    if lines.has(typed_line(jotting, time)) { continue }
    lines.push(typed_line(jotting, time))
    if plain_look(jotting, time) is some(look) { looks.push(look) }
  }

  var log = Night(evening, offset)
  for seen in notebook.parse_page(lines.join("\n"), log).observations {
    log.add(seen, clock.instant_of(evening, 719, offset))
  }

  rows =
    plain_groups(looks).map(group => plain_row(group, plain_gap(group, looks), evening, offset))
  printed = write(log, one_clock, false)
    .lines()
    .filter(line => Star.all.any(it => line.starts_with(it.short)))
  expect printed.map(modeled_part) == rows.sorted_by(row => row.0).map(row => row.1)
}

// The minutes of the looks that each check shows: a group that disagrees, and then its worst pair
// with each later group.
fn plain_checks(groups: [List<Plain>]) -> List<List<Int>> {
  var shown = List<List<Int>>()
  for at, group in groups {
    if plain_gap(group, group) > 30 { shown.push(group.map(look => look.minute)) }
    for later in groups[at + 1..] {
      var pairs = List<(Int, Int, Int)>()
      for one in group {
        for other in later {
          if are_close(one, other) and plain_conflict(one, other) > 30 {
            pairs.push((-plain_conflict(one, other), one.minute, other.minute))
          }
        }
      }

      if pairs.min() is some((_, first, second)) { shown.push([first, second]) }
    }
  }

  shown
}

test "the checks show the disagreements that a plain model finds" (
  star: Star,
  drawn: List<(MinutesOut, Sighting)>,
) {
  var log = night_of([]), looks = List<Plain>()
  for (minutes_out, sighting) in drawn {
    seen = night.Observation { star, time: minutes_out.floor_mod(1440), sighting }
    if log.has(seen) { continue }
    log.add(seen, next_noon())
    if plain_look(Jotting { star, minutes_out, sighting }, seen.time) is some(look) {
      looks.push(look)
    }
  }

  found = checks.open_findings(log, one_clock).filter(finding => finding is :disagreement(_))
  expect found.map(it => it.entries().map(entry => clock.minute_of_night(entry.seen.time) - 720))
    == plain_checks(plain_groups(looks))
}

// The lines on which a star was seen, with the estimates behind each.
fn averages(night: Night) -> List<(series.Outcome, List<Int>)> {
  lines = lines_of(night).filter(line => line.outcome().reading is :estimate(_))
  lines.map(line => {
    (line.outcome(), line.looks.filter(look => look.was_seen()).map(look => look.entry.id))
  })
}

test "every average in the report is the same with the limits set aside" (jottings: List<Jotting>) {
  var log = night_of([])
  for jotting in jottings {
    time = jotting.minutes_out.floor_mod(1440)
    log.add(night.Observation { star: jotting.star, time, sighting: jotting.sighting }, next_noon())
  }

  with_limits = averages(log)
  for entry in copy log.entries {
    if entry.seen.sighting is :fainter_than(_) { log.set_aside(entry.id, true) }
  }

  expect averages(log).sorted_by(line => line.1) == with_limits.sorted_by(line => line.1)
}
