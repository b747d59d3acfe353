import ./helpers { night_of, next_noon }
import ./notebook { parse_line }

test "entries on either side of midnight keep their true order" {
  night = night_of(["R Luc 00:05 <F", "W Fus 23:55 <F", "U Lut 02:00 <F", "R Luc 19:00 <F"])
  expect night.in_order().map(entry => entry.id) == [4, 2, 1, 3]
}

test "an id isn't used again, so a late correction can't reach another entry" {
  var night = night_of(["R Luc 22:00 <F", "R Luc 23:00 <F"])
  night.remove(2)
  night.add(parse_line("W Fus 01:00 <F"), next_noon())
  before = copy night
  expect night.correct(2, parse_line("R Luc 23:00 <E"))
  night.set_aside(2, true)
  night.remove(2)
  expect night == before
}

test "an entry is in the future if it was typed more than ten minutes before it was seen" {
  at_three = next_noon() - 9 * 60
  night = night_of(["R Luc 23:00 <F", "R Luc 03:10 <F", "R Luc 03:11 <F"], typed_at: at_three)
  expect night.entries.map(entry => night.is_in_future(entry)) == [false, false, true]
}

test "no correction makes an entry count as typed again" {
  var night = night_of(["R Luc 02:00 <F"], typed_at: next_noon() - 9 * 60)
  expect night.correct(1, parse_line("R Luc 02:00 <E"))
  expect night.entries[0].typed_at == next_noon() - 9 * 60
  expect night.correct(1, parse_line("R Luc 05:05 <E"))
  expect night.entries[0].typed_at == next_noon() - 9 * 60 and night.is_in_future(night.entries[0])
}

test "an entry stays in the future until it has a time that had come when it was typed" {
  var night = night_of(["R Luc 05:00 <F"], typed_at: next_noon() - 9 * 60)
  for (line, is_in_future) in [("05:00 <E", true), ("05:05 <E", true), ("02:00 <E", false)] {
    expect night.correct(1, parse_line("R Luc {line}"))
    expect night.is_in_future(night.entries[0]) == is_in_future
  }
}

test "neither adding nor correcting can put a line in the log twice" {
  var night = night_of(["R Luc 22:00 D3V2B", "R Luc 22:00 B2V3D", "R Luc 22:00 B2V3D"])
  expect night.entries.size == 2
  expect night.correct(1, parse_line("R Luc 22:00 B2V3D"))
  expect night.entries.map(entry => entry.id) == [2]
}

test "correcting an entry that's set aside doesn't put it back" {
  var night = night_of(["R Luc 22:00 B3V2D"])
  night.set_aside(1, true)
  expect night.correct(1, parse_line("R Luc 22:05 B2V3D"))
  expect night.entries[0].is_set_aside and night.entries[0].seen.time == 22 * 60 + 5
}

test "a line in both logs is kept as its copy that's in use, and then as the first typed" {
  (is_early_aside, is_late_aside) = (each(false, true), each(false, true))
  var early = night_of(["R Luc 22:00 <F"], typed_at: next_noon())
  var late = night_of(["R Luc 22:00 <F"], typed_at: next_noon() + 60)
  early.set_aside(1, is_early_aside)
  late.set_aside(1, is_late_aside)
  expected = if is_early_aside and not is_late_aside { late.entries } else { early.entries }
  for (one, other) in [(early, late), (late, early)] {
    var joined = copy one
    joined.join(other.entries)
    expect joined.entries == expected
  }
}

test "a line that's reported in one log isn't left out for a copy that's in the future" {
  early = night_of(["R Luc 22:00 <F"], typed_at: next_noon() - 24 * 60)
  late = night_of(["R Luc 22:00 <F"])
  (one, other) = each((early, late), (late, early))
  var joined = copy one
  joined.join(other.entries)
  expect joined.entries == late.entries
}

test "a log is left over after twelve idle hours, or after one if a later night has begun" {
  night = night_of(["R Luc 22:00 <F"])
  (same, later) = (helpers.evening("2026-12-11"), helpers.evening("2026-12-12"))
  for (latest, minutes) in [(same, 12 * 60), (later, 60)] {
    expect not night.is_left_over(latest, next_noon() + minutes)
    expect night.is_left_over(latest, next_noon() + minutes + 1)
  }

  expect not night_of([]).is_left_over(same, next_noon())
}
