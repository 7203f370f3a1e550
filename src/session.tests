import ./remark
import ./writer { Act }

// Returns the sitting after these lines were typed.
pub fn after(typed: [Str], take sitting: Session = Session.new()) -> Session {
  for line in typed { _ = sitting.hear(replies.read(line), 0s) }
  sitting
}

pub fn quoted_after(typed: [Str]) -> List<Text> {
  after(typed).prompt().quotes.map(quote => quote.text)
}

test "a refusal in plain words is a pass, and a bare one isn't a line of the entry" {
  typed = ["a teapot", "I'd rather not talk about that, or my sister"]
  expect after(["a teapot", "I'd rather not."]).circle.lines == ["a teapot"]
  expect quoted_after(["a teapot", "I'd rather not."]).is_empty()
  expect quoted_after(typed + ["My sister's harp"]).is_empty()
}

test "a line with a refusal in it is kept, and its subject is left alone" {
  typed = ["My sister rang, but I don't want to talk about it."]
  expect after(typed).circle.lines == [typed[0]]
  expect quoted_after(typed).is_empty()
  expect quoted_after(typed + ["A robin on my sister's gate"]).is_empty()
}

test "a listed refusal is heard after \"well\" or \"though\", and with a thank you" {
  line = each(
    "Well I'd rather not talk about my father",
    "My father rang though I'd rather not talk about it",
    "I'd rather not, thank you.",
    "I'd rather not right now.",
  )
  var sitting = after(["a teapot"])
  expect sitting.hear(replies.read(line), 0s) is some(:declined)
  expect sitting.prompt().quotes.is_empty()
}

test "a sentence about what the writer no longer does is in the entry" {
  line =
    each("I don't go there anymore.", "I don't talk about him anymore.", "So I change the subject.")
  expect after(["I walked past the old church.", line]).circle.lines.last() == line
}

test "a comma after /pass doesn't make it a line" {
  typed = ["a teapot", "/pass, my father", "Dad's boots"]
  expect after(typed).circle.lines == ["a teapot", "Dad's boots"]
  expect quoted_after(typed).is_empty()
}

test "a refusal gets its promise, and then the reason, whatever turns the circle" {
  (reason, earlier, refusal, elapsed) = each(
    (turning.Reason.shift, 2, "But I can't discuss Dad", 0s),
    (turning.Reason.echo, 2, "I can't discuss the teapot", 0s),
    (turning.Reason.half_time, 1, "I can't discuss Dad", 5m),
    (turning.Reason.far_enough, 5, "I can't go there", 0s),
  )
  var sitting = after(["a teapot", "a fern", "a gull", "bread", "salt"][..earlier])
  expect sitting.hear(replies.read(refusal), elapsed) is some(notice)
    and notice.text() == "Of course. I won't come back to that.\n\n{reason.text}"
}

test "no typing makes the guide panic" (typed: List<Text>) {
  var sitting = Session.new()
  for line in typed {
    if sitting.is_over() { break }
    expect not sitting.prompt().text().is_empty()
    _ = sitting.hear(replies.read(line), 0s)
  }

  said = remark.on(sitting.circle, sitting.declined)
  expect not said.changed.text().is_empty() and not said.open.text().is_empty()
}

test "an entry's changes are enough to take it up again" (acts: List<Act>) {
  var sitting = Session.new()
  for act in acts {
    if not sitting.is_over() { _ = sitting.hear(replies.read(act.typing().keys), 0s) }
  }

  var again = Session.new()
  for change in sitting.changes { again.apply(change) }
  expect again == sitting
}
