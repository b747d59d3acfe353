import ./chart { Star }
import ./helpers { only_series }

test "the neighbor with a lookalike that fits is blamed" {
  // The star is 10.2. The observer used the 9.9 star for C, which is 8.9 on the chart.
  series = only_series(["R Luc 22:00 D4V7E", "R Luc 22:03 C3V7E", "R Luc 22:06 D1V5F"])
  expect causes_of(series)[0] is :lookalike(:c, _)
}

test "a neighbor that spoils most of the looks is still found" {
  series = only_series(["R Luc 22:00 D4V7E", "R Luc 22:03 C3V7E", "R Luc 22:06 C1V6F"])
  expect causes_of(series)[0] is :lookalike(:c, _)
}

test "steps that were counted from the wrong end are found" {
  series = only_series(["W Fus 22:00 B1V4E", "W Fus 22:03 A1V1D", "W Fus 22:06 B4V1D"])
  expect causes_of(series)[0] == :steps_reversed(series.looks[2].entry)
}

test "with no lookalike, it says how bright the star that was used must have been" {
  // The star is 9.35, and A was taken to be 8.4.
  series = only_series(["R Luc 22:00 C1V1D", "R Luc 22:03 B4V5E", "R Luc 22:06 A2V1D"])
  expect causes_of(series)[0] == :misjudged(:a, 8.4)
}

test "a limit's neighbor can be the mistaken one" {
  series = only_series(["U Lut 22:00 A1V1B", "U Lut 22:03 A1V7F", "U Lut 22:06 <C"])
  expect causes_of(series)[0] is :lookalike(:c, _)
}

test "no neighbor is blamed when every look used the same two" {
  expect causes_of(only_series(["R Luc 22:00 B1V9D", "R Luc 22:03 B5V5D"])).is_empty()
}

// What a perfect observer would write, if the two neighbors really had these magnitudes.
fn perfect_line(star: Star, truth: Int, pair: (Letter, Letter), cause: Cause) -> Text? {
  (from, to) =
    (magnitude_under(cause, star, pair.0).units, magnitude_under(cause, star, pair.1).units)
  if not (from < truth < to) or Int(pair.0) >= Int(pair.1) { return none }
  steps = (20 * (truth - from) + (to - from) / 2) / (to - from)
  "{star.short} 22:00 {pair.0.label}{steps}V{20 - steps}{pair.1.label}"
}

test "every lookalike on every chart is blamed when a perfect observer uses it" {
  star = each(Star.all)
  for letter in Letter.all {
    planted = Cause.lookalike(letter, chart.lookalike(star, letter) else continue)
    pairs = Letter.all.flat_map(one => Letter.all.map(other => (one, other)))
    var caught = 0
    for truth in star.magnitude_of(:a).units + 5..star.magnitude_of(:f).units by 10 {
      lines = pairs.filter_map(pair => perfect_line(star, truth, pair, planted))
      series = only_series(lines.map(line => line[..]))
      if series.agrees() { continue }
      expect causes_of(series)[0] == planted
      caught += 1
    }

    expect caught > 0
  }
}

test "of two neighbors that would fit, the one that spoils fewer looks comes first" {
  series = only_series(["W Fus 22:00 C1V3D", "W Fus 22:03 C1V9F", "W Fus 22:06 A2V3D"])
  expect causes_of(series).filter_map(cause => cause.neighbor())[..2] == [:a, :c]
}

test "a cause counts if it leaves the looks just three tenths apart" {
  // The first is 7.0, and the second would be 7.3 or 7.36 with its steps swapped.
  series = only_series(["W Fus 22:00 B0V1C", "W Fus 22:03 B3V1E"])
  expect causes_of(series).has(:steps_reversed(series.looks[1].entry))
  further = only_series(["W Fus 22:00 B0V1C", "W Fus 22:03 B7V3E"])
  expect not causes_of(further).has(:steps_reversed(further.looks[1].entry))
}

test "a neighbor is supposed to be no further out than it has to be, and three magnitudes at most" {
  // F is 12.1, and the star is 9.35 in the first series and 7.65 in the second.
  expect causes_of(only_series(["R Luc 22:00 C1V1D", "R Luc 22:03 <F"])) == [:misjudged(:f, 9.3)]
  expect causes_of(only_series(["R Luc 22:00 A1V1B", "R Luc 22:03 <F"])).is_empty()
}

test "of a reversal and a lookalike that fit as well, the one that spoils fewer looks comes first" {
  series = only_series(["U Lut 22:00 <C", "U Lut 22:02 <C", "U Lut 22:04 A1V9F"])
  expect causes_of(series) is [:steps_reversed(_), :lookalike(:c, _), ..]
}

test "reversed steps are suspected just when swapping them in the log would bring agreement" (
  star: Star,
  first: sighting.Comparison,
  second: sighting.Sighting,
) {
  if first.estimate(star) is none or second.reading(star) is none { return }

  other = "{star.short} 22:01 {second.notation()}"
  series = only_series(["{star.short} 22:00 {first.notation()}", other])
  mended = only_series(["{star.short} 22:00 {first.with_steps_swapped().notation()}", other])
  expect causes_of(series).has(:steps_reversed(series.looks[0].entry))
    == (mended.agrees() and not series.agrees())
}

test "the mistaken neighbor is found when every look used it" {
  // The star is 10.8, and both looks used the 9.9 star for C.
  series = only_series(["R Luc 22:00 C9V1E", "R Luc 22:03 C2V3F"])
  expect causes_of(series)[0] is :lookalike(:c, _)
}

test "whichever two looks a lookalike sets at odds, it's among the causes" {
  star = each(Star.all)
  pairs = Letter.all.flat_map(one => Letter.all.map(other => (one, other)))
  for letter in Letter.all {
    planted = Cause.lookalike(letter, chart.lookalike(star, letter) else continue)
    for truth in star.magnitude_of(:a).units + 5..star.magnitude_of(:f).units by 10 {
      lines = pairs.filter_map(pair => perfect_line(star, truth, pair, planted))
      for i, line in lines {
        for earlier in lines[..i] {
          series = only_series([earlier[..], line[..]])
          expect series.agrees() or causes_of(series).has(planted)
        }
      }
    }
  }
}
