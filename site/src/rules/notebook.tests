import ./helpers { night_of }

test "any observation reads back as it's written" (seen: Observation) {
  expect parse_line(write_line(seen)) == seen
}

test "a line can be written loosely" {
  line = each("r luc 2340 b3v2d", "  R Lucernae\t11:40 pm  B (3) V (2) D ", "R LUC 23.40 B3 V 2D")
  expect write_line(parse_line(line)) == "R Luc 23:40 B(3)V(2)D"
}

test "a line that can't be read says which part is wrong" {
  expect parse_line("Vega 23:40 B3V2D") fails Misread.star
  expect parse_line("R Luc B3V2D") fails Misread.time
  for ending in ["", "B3V2", "BVD", "B0V0D", "B3V2B", "B3V2G", "B15V15D", "<", "<EF", "é3V2é"] {
    expect parse_line("R Luc 23:40 {ending}") fails Misread.sighting
  }
}

test "no text makes it panic" (ending: Text) {
  _ = parse_line("R Luc 23:40 {ending}") catch _ { return }
}

test "a line of spaces is skipped, and still counts when the lines are numbered" {
  page = parse_page("R Luc 23:40 B3V2D\r\n \t\r\nVega 23:45 <E\r\n", night_of([]))
  expect page.observations.size == 1 and page.misread == [(3, Misread.star)]
}

test "two numbers aren't read as one count of steps" {
  expect parse_line("R Luc 23:40 B(1)(2)V(3)D") fails Misread.sighting
  expect parse_line("R Luc 23:40 B1 2V3D") fails Misread.sighting

  twelve = parse_line("R Luc 23:40 B 12 V 3 D")
  expect twelve.sighting.notation() == "B(12)V(3)D"
  expect twelve.sighting.reading(twelve.star) == :estimate(9.46)
}
