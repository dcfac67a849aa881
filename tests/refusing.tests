import ./audit { rectangle, refusal }

test "a seed that's smaller than the snap is told so" {
  squares = [rectangle(0.0, 0.0, 100.0, 100.0), rectangle(100.0, 0.0, 2.0, 2.0)]
  expect refusal(squares, 3.0) == "the snap is too large for seed 1"
}
