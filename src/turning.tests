fn after_two_lines(third: Str) -> Reason? { reason(["a blue teapot", "a fern", "{third}"], 1m) }

expect after_two_lines("Butter on the table") is none
expect after_two_lines("But nobody came.") == :shift
expect after_two_lines("I realise that I was waiting.") == :shift
expect after_two_lines("She had a teapot too.") == :echo

test "a shift in the first two lines is too soon to turn on" {
  expect reason(["But I miss her", "I realise that"], 1m) is none
}

test "the circle turns after five minutes, or at the sixth line" {
  expect reason(["a fern"], 1h) is none
  expect reason(["a fern", "a gull"], 299s) is none
  expect reason(["a fern", "a gull"], 300s) == :half_time
  expect reason(["one", "b", "c", "d", "e"], 0s) is none
  expect reason(["one", "b", "c", "d", "e", "f"], 0s) == :far_enough
}
