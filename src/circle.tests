// Returns the circle of these lines, which turns at any "/turn" among them.
pub fn circle_of(lines: [Str]) -> Circle {
  var circle = Circle.new()
  for line in lines {
    if line == "/turn" { circle.turn() } else { circle.add(line) }
  }

  circle
}

test "the way back takes the outward lines in reverse, and then closes" {
  var circle = Circle.new()
  for line in ["a", "b", "c"] { circle.add(line) }
  expect circle.awaited() is none

  circle.turn()
  for at in [2, 1, 0] {
    expect circle.awaited() == at
    circle.add("back to {at}")
  }

  expect circle.is_closed() and circle.awaited() is none
  expect circle.outward() == ["a", "b", "c"]
  expect circle.returning() == ["back to 2", "back to 1", "back to 0"]
}
