fn compare(brighter: Letter, from_brighter: Int, from_fainter: Int, fainter: Letter) -> Comparison {
  Comparison { brighter, steps: Steps { from_brighter, from_fainter }, fainter }
}

test "the neighbors' magnitudes come from the star's own chart" {
  sighting = Sighting.between(compare(:b, 3, 2, :d))
  expect sighting.notation() == "B(3)V(2)D"
  expect sighting.reading(:r_lucernae) == some(Reading.estimate(9.12))
  expect sighting.reading(:w_fusi) == some(Reading.estimate(7.48))
}

test "a star that wasn't seen gives a limit" {
  sighting = Sighting.fainter_than(:e)
  expect sighting.notation() == "<E"
  expect sighting.reading(:ss_ardeae) == some(Reading.limit(12.8))
}

test "a reversed scale gives no estimate, and can be read in two ways" {
  reversed = compare(:d, 3, 2, :b)
  expect reversed.estimate(:r_lucernae) is none
  expect reversed.mirrored().notation() == "B(2)V(3)D"
  expect reversed.with_neighbors_swapped().notation() == "B(3)V(2)D"
}
