import ./helpers { only_series }

fn verdict_on(lines: [Str]) -> (Text, Text, Text?) {
  series = only_series(lines)
  causes = blame.causes_of(series)
  (title(series, causes), explanation(series, causes), rivals(causes))
}

test "a neighbor with no lookalike is given the magnitude that would fit" {
  (heading, text, _) = verdict_on(["R Luc 22:00 C1V1D", "R Luc 22:03 B4V5E", "R Luc 22:06 A2V1D"])
  expect heading == "R Luc: neighbor A may be mistaken"
  expect text == "They agree if the star that you took for A 7.2 was about 8.4."
}

test "two looks that share a neighbor leave more than one suspect" {
  (_, _, others) = verdict_on(["R Luc 22:00 D1V9E", "R Luc 22:03 C1V9E"])
  expect others == "It could also be neighbor D."
}

test "it says so when nothing explains it" {
  (heading, text, others) = verdict_on(["R Luc 22:00 B1V9D", "R Luc 22:03 B5V5D"])
  expect heading == "The looks at R Luc disagree"
  expect text.starts_with("No single neighbor") and others is none
}

test "a rival is named once, however many ways it could be mistaken" {
  (heading, _, others) = verdict_on(["U Lut 22:00 <C", "U Lut 22:02 <C", "U Lut 22:04 A1V9F"])
  expect heading == "U Lut at 22:04: the steps may be reversed"
  expect others == "It could also be neighbor C or neighbor A."
}

test "reversed steps are named by their time when they're a rival" {
  (_, _, others) = verdict_on(["W Fus 22:00 B1V4E", "W Fus 22:03 B4V1E"])
  expect others == "It could also be reversed steps at 22:03."
}

fn toward(x: Int, y: Int) -> Text {
  direction(Spot { x: 200, y: 200, magnitude: 9 }, Spot { x, y, magnitude: 9 })
}

// North is at the top, and east is on the left.
test toward {
  190, 190 => "northeast"
  210, 190 => "northwest"
  190, 210 => "southeast"
  210, 210 => "southwest"
}
