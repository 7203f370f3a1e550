test "partners share a depth, and a line with no partner leaves its bracket open" {
  var circle = Circle.new()
  for line in ["one", "two"] { circle.add(line) }
  expect rows(circle) == ["╭ one", "│ ╭ two"]

  circle.turn()
  for line in ["two again", "one again"] { circle.add(line) }
  expect rows(circle) == ["╭ one", "│ ╭ two", "│ ╰ two again", "╰ one again"]
}
