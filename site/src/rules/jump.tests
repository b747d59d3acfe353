import ./helpers { night_on, season_of }
import ./night { Night }

// The two magnitudes of each jump to a line of the last night.
fn jumps(nights: [Night]) -> List<Text> {
  found = jumps_in("{nights.size}", curve.points_of(season_of(nights), slow_star))
  found.map(jump => "{jump.earlier.magnitude} {jump.later.magnitude}")
}

test "only sure lines are held against each other, and just what's allowed passes" {
  between = each(
    night_on("2027-02-26", []),
    night_on("2027-02-26", ["R Luc 22:00 <E"]),
    night_on("2027-02-26", ["R Luc 22:00 E1V11F", "R Luc 22:05 E6V6F"]),
  )
  first = night_on("2027-02-24", ["R Luc 22:00 E5V7F"])
  expect jumps([first, between, night_on("2027-02-28", ["R Luc 22:00 E11V1F"])]) == ["11.40 12.00"]
  expect jumps([first, between, night_on("2027-02-28", ["R Luc 22:00 E10V2F"])]).is_empty()
  expect jumps([night_on("2027-02-25", ["R Luc 22:00 E12V0F"]), between]).is_empty()
}

test "evenings are compared up to ten days apart, whatever the times in them" {
  (first, second) = each(("22:00", "22:00"), ("19:00", "05:00"), ("05:00", "19:00"))
  last = night_on("2027-02-28", ["R Luc {second} E10V2F"])
  expect jumps([night_on("2027-02-18", ["R Luc {first} E1V11F"]), last]) == ["11.00 11.90"]
  expect jumps([night_on("2027-02-17", ["R Luc {first} E1V11F"]), last]).is_empty()
}

test "only the latest line counts, and on a tie the one that differs most" {
  (near, far) = (["R Luc 22:00 E11V1F"], ["R Luc 22:00 E1V11F"])
  last = night_on("2027-02-28", ["R Luc 22:00 E11V1F"])
  expect jumps([night_on("2027-02-26", far), night_on("2027-02-27", near), last]).is_empty()
  expect jumps([night_on("2027-02-27", far), night_on("2027-02-27", near), last]) == ["11.00 12.00"]
  expect jumps([night_on("2027-02-27", near), night_on("2027-02-27", far), last]) == ["11.00 12.00"]
  expect jumps([night_on("2027-02-28", far), last]).is_empty()
}

test "a line of a later evening may be the earlier, on a clock far to the east" {
  east = night_on("2027-02-21", ["R Luc 19:00 E1V11F"], offset: 12 * 60)
  expect jumps([east, night_on("2027-02-20", ["R Luc 04:00 E5V7F"], offset: -10 * 60)])
    == ["11.00 11.40"]
}

test "the other stars aren't checked this way" {
  expect jumps([
    night_on("2027-02-27", ["SS Ard 22:00 A1V1B"]),
    night_on("2027-02-28", ["SS Ard 22:00 E1V1F"]),
  ]).is_empty()
}

type Small = Int where 0 <= it <= 3
type Tenths = Int where 0 <= it <= 12

// One look that's alone in its log, on one of the days that are at the edges of the rule.
data Lone { day: Small, is_late: Bool, tenths: Tenths, is_limit: Bool }
type Lones = List<Lone> where it.size <= 6

fn Lone.date(self) -> Int { [17, 18, 27, 28][@day] }

fn Lone.order(self) -> Int {
  2 * @day + if @is_late { 1 } else { 0 }
}

test "the jumps match a plain model" (others: Lones, last: Lone) {
  nights = (others + [last]).map(it => {
    sighting = if it.is_limit { Text("<E") } else { "E{it.tenths}V{12 - it.tenths}F" }
    time = if it.is_late { "01:00" } else { "22:00" }
    night_on("2027-02-{it.date()}", ["R Luc {time} {sighting}"])
  })

  before = others.filter(it => not it.is_limit and it.order() < last.order())
  latest = before.filter(it => before.all(other => other.order() <= it.order()))
  is_jump = not last.is_limit and latest.any(it => {
    days = last.date() - it.date()
    days <= 10 and 2 * (last.tenths - it.tenths).abs() > 6 + days
  })

  expect jumps(nights).size == if is_jump { 1 } else { 0 }
}
