import ./circle { circle_of }
import ./phrases
import ./vocabulary { Kind }

fn question_after(lines: [Str]) -> Text {
  next_prompt(circle_of(lines), Declined.new(), Set()).text()
}

expect question_after([]) == "Write one sentence about your day."

test "an outward question quotes the latest line's image, exactly as it was typed" {
  expect question_after(["I dropped THE  Blue Teapot."]).contains("“THE  Blue Teapot”")
  expect question_after(["I dropped the teapot.", "It woke my sister."]).contains("“my sister”")
}

test "a line with nothing to quote gets an open question" {
  expect wordings.open_outward.has(question_after(["It is what it is."]))
}

test "a wording isn't repeated while there's another" {
  circle = circle_of(["a teapot"])
  first = next_prompt(circle, Declined.new(), Set())
  expect next_prompt(circle, Declined.new(), Set.of([first.wording])).wording != first.wording
}

fn quoted_after(lines: [Str]) -> List<Text> {
  next_prompt(circle_of(lines), Declined.new(), Set()).quotes.map(quote => quote.text)
}

test "the way back revisits each image in reverse, beside one that has appeared since" {
  lines = ["a teapot", "my sister", "the harbour", "/turn", "a gull", "her scarf"]
  expect quoted_after(lines[..4]) == ["the harbour"]
  expect quoted_after(lines[..5]) == ["my sister", "a gull"]
  expect quoted_after(lines) == ["a teapot", "the harbour"]
}

test "the kind of the later image shapes the question" {
  lines: List<Str> = ["a teapot", "a fern", "a gull", "/turn"]
  expect wordings.returning(:person)
    .has(next_prompt(circle_of(lines + ["my aunt"]), Declined.new(), Set()).wording)
  expect wordings.returning_echo.has(
    next_prompt(circle_of(lines + ["the dead fern"]), Declined.new(), Set()).wording
  )
}

test "an image isn't set beside itself" {
  expect quoted_after(["a teapot", "a fern", "a gull", "/turn", "A fern"]) == ["a fern", "a gull"]
}

test "a line with nothing to quote still gets a prompt for its partner" {
  expect quoted_after(["So it is.", "a gull", "/turn", "a wing"]) == ["a gull"]
  expect wordings.open_returning.has(question_after(["So it is.", "/turn"]))
}

fn expect_slots(choices: [Text], count: Int) {
  expect not choices.is_empty()
  for wording in choices {
    expect wording.count("_") == count and not wording.contains("“")
  }
}

test "every wording has a place for each of its quotes" {
  expect_slots(wordings.outward(each(Kind.all), each(Reach.all)), 1)
  expect_slots(wordings.open_outward + wordings.open_returning, 0)
  expect_slots(wordings.returning_alone + wordings.returning_freely, 1)
  expect_slots(wordings.returning(each(Kind.all)) + wordings.returning_echo + wordings.closing, 2)
}

test "the last resorts have their places too, and name no subject" {
  count = each(0..3)
  expect_slots([wordings.last_resort(count)], count)
  expect phrases.stems_in(wordings.last_resort(count)).is_empty()
}
