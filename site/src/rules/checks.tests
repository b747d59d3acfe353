import ./helpers { evening, next_noon, night_of, one_clock, season_of }
import ./notebook

fn overrule_all(edit night: Night) {
  for finding in open_findings(night, one_clock) { night.accepted.push(finding.key(night)) }
}

expect open_findings(night_of([]), one_clock).is_empty()
expect open_findings(night_of(["R Luc 22:00 D4V7E", "R Luc 22:05 D1V5F"]), one_clock).is_empty()

test "each kind of slip is found, unless its entry is set aside" {
  var night = night_of(["R Luc 22:00 E4V7D", "SS Ard 10:30 <F", "R Luc 01:00 A1V1B"])
  expect open_findings(night, one_clock)
    is [:reversed(_, _), :daytime(_), :surprise(:r_lucernae, [_])]
  for id in 1..=3 { night.set_aside(id, true) }

  expect open_findings(night, one_clock).is_empty()
}

test "a disagreement that was overruled returns when its series changes" {
  var night = night_of(["R Luc 22:00 D4V7E", "R Luc 22:03 C3V7E"])
  overrule_all(edit night)
  expect open_findings(night, one_clock).is_empty()
  expect night.correct(2, notebook.parse_line("R Luc 22:03 C2V8E"))
  expect open_findings(night, one_clock) is [:disagreement(_)]
}

test "standing by the date leaves the missed forecast to explain" {
  var night = night_of(["U Lut 23:30 E1V2F"], on: "2026-12-10")
  expect open_findings(night, one_clock) is [:date(_)]
  overrule_all(edit night)
  expect open_findings(night, one_clock) is [:surprise(:u_lutrae, _)]
  expect open_findings(night.moved_to(evening("2026-11-12"), one_clock), one_clock) is []
  expect open_findings(night.moved_to(evening("2026-12-12"), one_clock), one_clock) is [:date(_)]
}

test "what's impossible can't be overruled" {
  var night = night_of(["R Luc 22:00 E4V7D", "SS Ard 10:30 <F"], on: "2026-12-12")
  overrule_all(edit night)
  expect open_findings(night, one_clock) is [:date(_), :reversed(_, _), :daytime(_)]
}

test "no entry drops out of the report without the observer being told" (
  seen: List<night.Observation>,
  hours_early: u8,
) {
  var log = night_of([])
  for observation in seen {
    log.add(observation, next_noon() - Int(hours_early % 24) * 60)
  }

  overrule_all(edit log)
  flagged = open_findings(log, one_clock).flat_map(finding => finding.entries())
  used = series_of(log).flat_map(series => series.entries())
  expect log.entries.all(entry => used.has(entry) or flagged.has(entry))
}

test "a limit that contradicts an estimate is a disagreement" {
  expect open_findings(night_of(["R Luc 22:00 D4V7E", "R Luc 22:05 <E"]), one_clock)
    is [:disagreement(_)]
}

test "each star that misses its forecast is questioned once, about all of its series" {
  night = night_of(["R Luc 22:00 A1V1B", "U Lut 23:30 A1V1B", "R Luc 01:00 A1V1B"])
  expect open_findings(night, one_clock).map(finding => finding.entries().map(entry => entry.id))
    == [[1, 3], [2]]
}

test "standing by one date doesn't vouch for another" {
  var night = night_of(["SS Ard 23:00 <F"], on: "2025-12-11")
  overrule_all(edit night)
  expect open_findings(night, one_clock).is_empty()
  expect open_findings(night.moved_to(evening("2025-12-10"), one_clock), one_clock) is [:date(_)]
}

test "a surprise that was overruled returns on another date" {
  var night = night_of(["R Luc 22:00 A1V1B"])
  overrule_all(edit night)
  expect open_findings(night, one_clock).is_empty()
  expect open_findings(night.moved_to(evening("2026-12-10"), one_clock), one_clock)
    is [:surprise(:r_lucernae, _)]
}

test "a series with a look in daytime isn't held against its forecast" {
  expect open_findings(night_of(["R Luc 06:55 A1V1B"]), one_clock) is [:surprise(_, _)]
  expect open_findings(night_of(["R Luc 06:55 A1V1B", "R Luc 07:05 A1V1B"]), one_clock)
    is [:daytime(_)]
}

test "an earlier limit doesn't keep two estimates from being compared" {
  night = night_of(["SS Ard 22:00 <A", "SS Ard 22:29 B1V1C", "SS Ard 22:31 E1V1F"])
  expect open_findings(night, one_clock) is [:disagreement(_)]
}

test "a surprise that was overruled returns on another clock" {
  // U Lutrae's eclipse has begun at 22:00, and is at its deepest an hour and a half on.
  var night = night_of(["U Lut 22:00 A1V1B", "R Luc 22:00 A1V1B"])
  overrule_all(edit night)
  expect open_findings(night, one_clock).is_empty()
  night.offset = -90
  expect open_findings(night, one_clock) is [:surprise(:r_lucernae, _), :surprise(:u_lutrae, _)]
}

type Change = date(clock.Evening) | clock(clock.Offset) | add(night.Observation) | remove_first

fn open_surprises(night: Night) -> List<Finding> {
  open_findings(night, one_clock).filter(finding => finding is :surprise(_, _))
}

test "overruling a surprise hides just that one, with the same looks at the same instants" (
  seen: List<night.Observation>,
  change: Change,
) {
  var log = night_of([])
  for observation in seen { log.add(observation, next_noon()) }

  overruled = open_surprises(log)
  keys = overruled.map(finding => finding.key(log))
  match change {
    :date(other) => log.evening = other
    :clock(offset) => log.offset = offset
    :add(observation) => log.add(observation, next_noon())
    :remove_first => log.remove(1)
  }

  raised = open_surprises(log)
  log.accepted = keys
  expect open_surprises(log) == raised.filter(finding => not overruled.has(finding))
}

fn disagreeing_ids(night: Night) -> List<List<Int>> {
  open = open_findings(night, one_clock).filter(finding => finding is :disagreement(_))
  open.map(finding => finding.entries().map(entry => entry.id))
}

test "two lines have one check, for their worst pair that's close enough to compare" {
  lines = ["SS Ard 22:00 B3V4C", "SS Ard 22:20 B4V3C", "SS Ard 22:29 B5V2C"]
  expect disagreeing_ids(night_of(lines + ["SS Ard 22:31 E1V1F", "SS Ard 22:50 <F"])) == [[2, 5]]
}

test "of pairs that are as bad, the first look that's earliest wins, and then the second" {
  lines = ["SS Ard 22:00 B1V1C", "SS Ard 22:29 B1V1C", "SS Ard 22:20 B1V1C"]
  expect disagreeing_ids(night_of(lines + ["SS Ard 22:40 E1V1F", "SS Ard 22:35 E1V1F"])) == [[3, 5]]

  // Both first looks are at 22:29, so it's the second looks that decide.
  crossed = ["SS Ard 21:59 B1V1C", "SS Ard 22:29 B0V1C", "SS Ard 22:29 B1V0C"]
  expect disagreeing_ids(night_of(crossed + ["SS Ard 22:40 B1V0C", "SS Ard 22:35 B0V1C"]))
    == [[1, 2, 3], [3, 5], [5, 4]]
}

test "a disagreement inside either series keeps its own check" {
  lines = ["SS Ard 22:00 A1V1B", "SS Ard 22:29 B1V1C", "SS Ard 22:31 D1V1E", "SS Ard 23:01 E1V1F"]
  expect disagreeing_ids(night_of(lines)) == [[1, 2], [2, 3], [3, 4]]
}

test "a line that conflicts across both of its ends has a check for each" {
  lines = ["SS Ard 22:00 B1V1C", "SS Ard 22:29 B1V1C", "SS Ard 22:31 D1V1E", "SS Ard 23:01 D1V1E"]
  expect disagreeing_ids(night_of(lines + ["SS Ard 23:02 E1V1F"])) == [[2, 3], [4, 5]]
}

test "a check across the end of a series returns just when its pair changes" {
  var night = night_of(["SS Ard 22:00 B5V5C", "SS Ard 22:29 B5V5C", "SS Ard 22:31 E5V5F"])
  overrule_all(edit night)
  night.add(notebook.parse_line("SS Ard 22:35 E4V6F"), next_noon())
  expect disagreeing_ids(night).is_empty()

  var corrected = copy night
  expect corrected.correct(2, notebook.parse_line("SS Ard 22:28 B5V5C"))
  expect disagreeing_ids(corrected) == [[2, 3]]
  night.add(notebook.parse_line("SS Ard 22:36 E6V4F"), next_noon())
  expect disagreeing_ids(night) == [[2, 5]]
}

test "lines that disagree across an end say nothing about the date" {
  // U Lutrae was in eclipse on the next night.
  lines = ["U Lut 23:20 E1V2F", "U Lut 23:30 E1V2F"]
  expect open_findings(night_of(lines, on: "2026-12-10"), one_clock) is [:date(_)]
  expect open_findings(night_of(lines + ["U Lut 23:31 D1V1E"], on: "2026-12-10"), one_clock)
    is [:disagreement(_)]
}

type Minute = Int where 0 <= it < 4 * 60

// What's said of the date and the forecasts, with each entry given by its id.
fn date_checks(night: Night) -> List<(Text, List<Int>)> {
  open_findings(night, one_clock).filter_map(finding => {
    about = match finding {
      :date(doubt) => {
        reason = match doubt.reason {
          :future(_) => "future"
          :long_ago(days) => "{days} days ago"
          :forecast => "forecast"
        }

        "{reason}, try {doubt.suggestion else night.evening}"
      }
      :surprise(star, _) => Text(star.name)
      else => return none
    }

    (about, finding.entries().map(entry => entry.id))
  })
}

test "looks that were dark are checked as the same instants would be on a clock that shows night" (
  drawn: List<(Star, Minute, sighting.Sighting)>,
) {
  date = each("2026-12-11", "2026-12-10", "2026-12-12", "2025-12-11")
  (from, shift) = each((12 * 60, 4 * 60), (7 * 60, -4 * 60))
  var by_day = night_of([], on: date), by_night = night_of([], on: date)
  by_night.offset = shift
  for (star, minute, sighting) in drawn {
    by_day.add(night.Observation { star, time: from + minute, sighting }, next_noon())
    by_night.add(night.Observation { star, time: from + minute + shift, sighting }, next_noon())
  }

  expect date_checks(by_day).is_empty()
  by_day.accepted = by_day.entries.map(entry => Finding.daytime(entry).key(by_day))
  expect date_checks(by_day) == date_checks(by_night)
}

// Saved nights hold these texts. If this test fails, mend the code and leave the texts alone.
test "each kind of finding has the key that saved nights know it by" {
  lines = ["W Fus 21:00 D2V2B", "SS Ard 22:00 B5V5C", "SS Ard 22:05 <F", "SS Ard 15:30 <F"]
  var night = night_of(lines + ["R Luc 23:00 A1V1B", "R Luc 23:06 A1V1B", "R Luc 01:00 B1V1C"])
  night.offset = 90
  season = season_of([night_of(["SS Ard 23:00 <F"]), night_of(["SS Ard 23:30 <F"]), night])
  found = open_findings(night, one_clock)
    + across_nights(night, "3", season, curve.points_of(season, jump.slow_star))
  expect found.map(finding => finding.key(night)) == [
    "daytime: 4 SS Ard 15:30 <F",
    "reversed: 1 W Fus 21:00 D(2)V(2)B",
    "disagreement: 2 SS Ard 22:00 B(5)V(5)C, 3 SS Ard 22:05 <F",
    "surprise 2026-12-11 UTC+1:30: 5 R Luc 23:00 A(1)V(1)B, 6 R Luc 23:06 A(1)V(1)B, 7 R Luc 01:00 B(1)V(1)C",
    "same evening 2026-12-11 1 2: ",
    "jump: 2026-12-11 29950413 7.70 2 AB, 2026-12-11 29950530 8.50 1 BC",
  ]

  for (date, key) in [
    ("2025-12-11", "date 2025-12-11: "),
    ("2026-12-12", "date 2026-12-12: 1 SS Ard 23:00 <F"),
  ] {
    misdated = night_of(["SS Ard 23:00 <F"], on: date)
    expect open_findings(misdated, one_clock).map(finding => finding.key(misdated)) == [key]
  }
}
