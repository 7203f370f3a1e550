import ./vocabulary { Kind }

fn circle_of(lines: [Str]) -> Circle {
  var circle = Circle.new()
  for line in lines {
    if line == "/turn" { circle.turn() } else { circle.add(line) }
  }

  circle
}

fn question_after(lines: [Str]) -> Text { next_prompt(circle_of(lines), Set()).text() }

expect question_after([]) == "Write one sentence about your day."

test "an outward question quotes the latest line's image, exactly as it was typed" {
  expect question_after(["I dropped THE  Blue Teapot."]).contains("“THE  Blue Teapot”")
  expect question_after(["I dropped the teapot.", "It woke my sister."]).contains("“my sister”")
}

test "a line with nothing to quote gets an open question" {
  expect wordings.open_outward.has(question_after(["It is what it is."]))
}

test "a wording isn't repeated while there's another" {
  circle = circle_of(["a teapot"])
  first = next_prompt(circle, Set())
  expect next_prompt(circle, Set.of([first.wording])).wording != first.wording
}

fn expect_slots(choices: [Text], count: Int) {
  expect not choices.is_empty()
  for wording in choices {
    expect wording.count("_") == count and not wording.contains("“")
  }
}

test "every wording has a place for each of its quotes" {
  expect_slots(wordings.outward(each(Kind.all), each(Reach.all)), 1)
  expect_slots(wordings.open_outward, 0)
}
