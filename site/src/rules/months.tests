import random
import ./chart { Star }
import ./clock
import ./helpers { night_on, season_of }
import ./night { Night }
import ./report

fn table_of(nights: [Night], star: Star = :ss_ardeae) -> List<Text> {
  rows = rows_of(curve.points_of(season_of(nights), star))
  rows.map(row => "{row.name()}, {row.mean_text()}, {row.count}")
}

expect table_of([]).is_empty()

test "a limit enters neither the mean nor the count, and a month of limits has no mean" {
  nights = [
    night_on("2027-02-10", ["SS Ard 22:00 C0V7D", "SS Ard 23:00 <F"]),
    night_on("2027-02-11", ["SS Ard 22:00 <A"]),
    night_on("2027-01-10", ["SS Ard 22:00 <F", "SS Ard 23:00 <E"]),
  ]
  expect table_of(nights) == ["February 2027, 11.5, 1", "January 2027, Not seen, 0"]
}

test "the mean is of the reported tenths, and a half goes to the fainter" {
  // These are 11.45 and 11.35, whose own mean is 11.40. They're reported as 11.5 and 11.4.
  night = night_on("2027-02-10", ["SS Ard 22:00 B13V1C", "SS Ard 23:00 B11V3C"])
  expect table_of([night]) == ["February 2027, 11.5, 2"]
}

test "a night is in its evening's month, whatever its clock, from the first evening to the last" {
  nights = [
    night_on("2027-01-01", ["SS Ard 12:30 C0V7D"], offset: 14 * 60),
    night_on("2999-12-31", ["SS Ard 03:00 B0V7C"]),
    night_on("1900-01-01", ["SS Ard 22:00 A0V7B"]),
    night_on("2026-12-31", ["SS Ard 23:00 D0V6E"], offset: -12 * 60),
  ]
  expect table_of(nights) == [
    "December 2999, 10.8, 1",
    "January 2027, 11.5, 1",
    "December 2026, 12.2, 1",
    "January 1900, 10.1, 1",
  ]
}

// The looks are close enough to share a line, to meet across its end, or to tie.
type Slot = Int where 0 <= it <= 5
data Look { slot: Slot, sighting: Slot, is_other_star: Bool }
data Plain { date: Slot, looks: List<Look> } where looks.size <= 6

const dates: List<Text> = [
  "2027-02-28", "2027-02-01", "2027-01-31", "2027-01-01", "2026-12-31", "2026-02-10",
]

fn night_from(plain: Plain) -> Night {
  lines = plain.looks.map(look => {
    star = if look.is_other_star { "R Luc" } else { "SS Ard" }
    sighting = ["B13V1C", "B11V3C", "C1V6D", "C7V0D", "<B", "<F"][look.sighting]
    "{star} {clock.time_text(23 * 60 + 30 + 15 * look.slot)} {sighting}"
  })

  night_on(dates[plain.date], lines.map(line => line[..]))
}

// What the observer would get with a calculator, from the Mag column of the printed reports.
fn by_hand(nights: [Night]) -> List<Text> {
  var rows = List<Text>()
  for (prefix, name) in [
    ("2027-02", "February 2027"),
    ("2027-01", "January 2027"),
    ("2026-12", "December 2026"),
    ("2026-02", "February 2026"),
  ] {
    var has_point = false, tenths = List<Int>(), mark = ""
    for night in nights.filter(it => "{it.evening}".starts_with(prefix)) {
      for line in report.write(night, helpers.one_clock, false).lines() {
        if not line.starts_with("SS Ard") { continue }
        has_point = true
        figure = line.words().list()[5]
        if figure.starts_with("<") { continue }
        if figure.ends_with(":") { mark = ":" }
        tenths.push(figure.replace(":", "").replace(".", "").to_int() else panic("it's a figure"))
      }
    }

    if not has_point { continue }
    var mean = "Not seen"
    if not tenths.is_empty() {
      (whole, left) = (tenths.sum() / tenths.size, tenths.sum() % tenths.size)
      nearest = if 2 * left >= tenths.size { whole + 1 } else { whole }
      mean = "{nearest / 10}.{nearest % 10}{mark}"
    }

    rows.push("{name}, {mean}, {tenths.size}")
  }

  rows
}

test "the rows are what the printed reports give by hand" (logs: List<Plain>) {
  nights = logs.map(night_from)
  expect table_of(nights) == by_hand(nights)
}

test "the order of typing makes no difference, and nor does another star" (
  logs: List<Plain>,
  seed: u32,
) {
  var rng = random.new(seed)
  var retyped =
    logs.map(log => Plain { ..log, looks: log.looks.filter(it => not it.is_other_star) })
  rng.shuffle(edit retyped)
  for edit log in retyped { rng.shuffle(edit log.looks) }
  expect table_of(retyped.map(night_from)) == table_of(logs.map(night_from))
}
