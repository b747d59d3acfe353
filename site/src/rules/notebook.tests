import ./helpers { night_of }

test "any observation reads back as it's written" (seen: Observation) {
  expect parse_line(write_line(seen)) == seen
}

test "a line can be written loosely" {
  line = each("r luc 2340 b3v2d", "  R Lucernae\t11:40 pm  B (3) V (2) D ", "R LUC 23.40 B3 V 2D")
  expect write_line(parse_line(line)) == "R Luc 23:40 B(3)V(2)D"
}

test "a line that can't be read says which part is wrong" {
  expect parse_line("Vega 23:40 B3V2D") fails Misread.star
  expect parse_line("R Luc B3V2D") fails Misread.time
  for ending in ["", "B3V2", "BVD", "B0V0D", "B3V2B", "B3V2G", "B15V15D", "<", "<EF", "é3V2é"] {
    expect parse_line("R Luc 23:40 {ending}") fails Misread.sighting
  }
}

test "no text makes it panic" (ending: Text) {
  _ = parse_line("R Luc 23:40 {ending}") catch _ { return }
}

test "a line of spaces is skipped, and still counts when the lines are numbered" {
  page = parse_page("R Luc 23:40 B3V2D\r\n \t\r\nVega 23:45 <E\r\n", night_of([]))
  expect page.observations.size == 1 and page.misread == [(3, Misread.star)]
}

test "two numbers aren't read as one count of steps" {
  expect parse_line("R Luc 23:40 B(1)(2)V(3)D") fails Misread.sighting
  expect parse_line("R Luc 23:40 B1 2V3D") fails Misread.sighting

  twelve = parse_line("R Luc 23:40 B 12 V 3 D")
  expect twelve.sighting.notation() == "B(12)V(3)D"
  expect twelve.sighting.reading(twelve.star) == :estimate(9.46)
}

table Filler | text: Str {
  space      | " "
  tab        | "\t"
  open       | "("
  close      | ")"
}

type Fillers = List<Filler> where 1 <= it.size <= 3

test "spaces and brackets spoil a comparison or a limit just when they part two digits" (
  seen: Observation,
  fillers: Fillers,
) {
  filling = fillers.map(filler => filler.text).join("")
  bare = seen.sighting.notation().replace("(", "").replace(")", "")
  for at in 0..=bare.size {
    ending = "{bare.first_bytes(at)}{filling}{bare.bytes[at..].utf8_lossy()}"
    line = "{seen.star.short} {clock.time_text(seen.time)} {ending}"
    if 0 < at < bare.size and bare[at - 1].is_digit() and bare[at].is_digit() {
      expect parse_line(line) fails Misread.sighting
    } else {
      expect parse_line(line) == seen
    }
  }
}

test "a.m. and p.m. are read in a line" {
  expect write_line(parse_line("R Luc 11:40 p.m. B3V2D")) == "R Luc 23:40 B(3)V(2)D"
  expect write_line(parse_line("R Luc 11:40P.M. B3V2D")) == "R Luc 23:40 B(3)V(2)D"
  expect write_line(parse_line("SS Ard 12:30 a.m. <E")) == "SS Ard 00:30 <E"
}

test "a twelve-hour time is read however it's spelled, in a line or by itself" (seen: Observation) {
  (hour, minute) = ((seen.time / 60 + 11) % 12 + 1, (seen.time % 60).zero_pad(2))
  half = if seen.time < 12 * 60 { "a" } else { "p" }
  for digits in ["{hour}:{minute}", "{hour}.{minute}", "{hour}{minute}"] {
    for ending in ["{half}m", " {half}m", "{half}.m.", " {half}.m."] {
      for time in [digits + ending, digits + ending.upper_ascii()] {
        expect clock.parse_time(time) == seen.time
        expect parse_line("{seen.star.short} {time} {seen.sighting.notation()}") == seen
      }
    }
  }
}
