fn steps(from_brighter: StepCount, from_fainter: StepCount) -> Steps {
  Steps { from_brighter, from_fainter }
}

test "an estimate divides the gap as the steps do" {
  expect interpolate(8.1, 9.8, steps(3, 2)) == 9.12
  expect interpolate(8.1, 9.8, steps(2, 3)) == 8.78
  expect interpolate(8.1, 8.9, steps(1, 2)) == 8.37
}

test "no steps from a neighbor means as bright as that neighbor" {
  expect interpolate(8.1, 9.8, steps(0, 4)) == 8.1
  expect interpolate(8.1, 9.8, steps(4, 0)) == 9.8
}

test "an average is rounded once, to a tenth" {
  expect average([9.12, 9.2, 9.4]) == 9.2
  expect average([9.14, 9.15]) == 9.1
  expect average([9.1, 9.2]) == 9.2
}

expect in_tenths(10) == "10.0"
expect in_tenths(9.96) == "10.0"
expect in_tenths(7.24) == "7.2"
