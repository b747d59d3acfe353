import ./helpers

test "every lookalike that the checks can blame is there to see on its chart" {
  star = each(Star.all)
  lookalikes = Letter.all.filter_map(letter => chart.lookalike(star, letter))
  expect not lookalikes.is_empty() and lookalikes.all(spot => unlettered(star).has(spot))
}

test "the dwarf nova can be seen until it has faded past its chart's faintest neighbor" {
  // It erupts at noon on 17 December 2026, and fades from 10.4 by 0.35 a day.
  eruption = clock.instant_of(helpers.evening("2026-12-17"), clock.noon, 0)
  expect in_eyepiece(:ss_ardeae, eruption + 9 * 1440 + 1) == 13.55
  expect in_eyepiece(:ss_ardeae, eruption + 10 * 1440) is none
}
