import ./helpers { night_of }

test "any observation comes through the form unchanged" (seen: Observation) {
  expect draft_of(seen).finish(night_of([]), none) == seen
}

test "only another entry counts as a duplicate" {
  night = night_of(["R Luc 22:00 B3V2D"])
  seen = night.entries[0].seen
  expect draft_of(seen).finish(night, none) fails Problem.duplicate
  expect draft_of(seen).finish(night, seen) == seen
}

test "choosing a neighbor again clears just that one" {
  var draft = Draft { star: :r_lucernae, brighter: :b, fainter: :d }
  draft.choose(:d)
  expect draft.brighter == :b and draft.fainter is none
}
