// These go through a sitting, to see what the guide will still quote and ask.
import ./remark
import ./replies
import ./session { after, quoted_after }

// What a pass declines.

test "a passed image isn't asked about again, and nor is the rest of its line" {
  typed = ["The lilies at my father's funeral", "/pass", "a gull", "/turn", "a wing"]
  expect quoted_after(typed[..1]) == ["my father's funeral"]
  expect quoted_after(typed[..2]).is_empty()
  expect quoted_after(typed) == ["a gull"]
}

test "a pass on the way back declines both quotes, and the line still gets its partner" {
  typed = ["a teapot", "a fern", "a gull", "/turn", "a wing", "/pass", "bread", "salt"]
  expect quoted_after(typed[..5]) == ["a fern", "a wing"]
  expect quoted_after(typed[..6]) == ["a gull"]
  expect after(typed).circle.is_closed()
}

test "a declined subject is known in other words, in earlier lines and later ones" {
  typed = ["Dad's boots by the porch", "my father", "/pass", "Fathers and rusty bicycles", "/turn"]
  expect quoted_after(typed[..4]).is_empty()
  expect quoted_after(typed + ["So it is.", "So it was."]).is_empty()
}

test "a subject can be declined by name, before it comes up" {
  expect quoted_after(["/pass money", "I counted the money in a jam jar"]).is_empty()
  expect quoted_after(["/pass Will", "I borrowed Will's guitar"]).is_empty()
}

test "a pass silences all that a refusal at the end of the quoted line would" {
  start = each(
    "sarah and my dentist brought",
    "After drinking, emily left",
    "With my bad back and my past, I made",
    "The SAT and the felt cost 4,000, like",
    "I lost my id and the rusty saw by",
    "Yesterday was awful, apart from",
  )
  line = "{start} a cold mushroom risotto"
  expect quoted_after([line]) == ["a cold mushroom risotto"]

  refused = after(["{line}, but I don't want to talk about it."]).declined
  expect refused.stems.difference(after([line, "/pass"]).declined.stems).keys() == []
}

test "a pass declines an everyday verb, or today, only from the quote itself" {
  later = "I brought in a potted fern today."
  line = each(
    "Today, sarah brought a cold mushroom risotto",
    "Today was long, and we brought a cold mushroom risotto",
    "I thought about today, over a cold mushroom risotto",
    "I read today's news over a cold mushroom risotto",
  )
  expect quoted_after([line, "/pass", later]) == ["a potted fern"]
  expect quoted_after([each("I never brought a cake", "I read today's paper"), "/pass", later])
    .is_empty()
}

// What a kept refusal declines.

// The guide's grammar takes several of these for verbs or adverbs, or for a part of the refusal.
test "nothing that a kept refusal names is quoted again, from an earlier line or a later one" {
  (named, again) = each(
    ("the divorce", "the divorce"),
    ("work", "my job"),
    ("Emily", "Emily"),
    ("Alfred", "Alfred"),
    ("drinking", "a drink"),
    ("the talk", "her talk"),
    ("the rusty saw", "a saw"),
    ("my bad back", "my back"),
    ("my past", "a troubled past"),
  )
  refusal = each(
    "{named} came up over a cold mushroom risotto, but I don't want to talk about it.",
    "A cold mushroom risotto, and {named}. Please don't ask about that.",
    "I can't go into {named} over a cold mushroom risotto.",
    "I won't discuss it. {named} spoiled a cold mushroom risotto.",
  )
  typed: List<Text> = [
    "a fern",
    "A lantern by {again}",
    refusal,
    "A candle for {again}",
    "a gull",
    "/turn",
    "a wing",
  ]
  var sitting = after(typed[..3]), quoted = Set<Text>()
  for line in typed[3..] + List.filled(4, "A harp and {again}?") {
    quoted.extend(sitting.prompt().quotes.map(quote => quote.text))
    _ = sitting.hear(replies.read(line), 0s)
  }

  said = remark.on(sitting.circle, sitting.declined)
  quoted.extend((said.changed.quotes + said.open.quotes).map(quote => quote.text))
  expect sitting.circle.is_closed() and quoted.keys() == ["a gull", "a wing", "a fern"]
}

test "a kept refusal doesn't decline the words that it refuses with, or an everyday verb" {
  refusal = "Sorry, the divorce came up, but I really don't want to talk about it right now."
  line = each("I want", "We talk about", "I came by", "I really like", "Sorry about", "Right by")
  expect quoted_after([refusal, "{line} the lighthouse"]) == ["the lighthouse"]
}

test "a refusal doesn't decline its own words for being in capitals" {
  refusal = each("I don't WANT to TALK about Mum", "MUM CAME, BUT I DON'T WANT TO TALK ABOUT IT")
  expect quoted_after([refusal, "I came and want to talk by a lighthouse"]) == ["a lighthouse"]
}

test "an everyday verb is declined where a refusal has it for a name or a noun" {
  verb = each("sat", "felt", "keep", "find", "go", "said", "take")
  named = each("the {verb}", "my {verb}", verb.upper_ascii())
  refusal = "{named} is a worry, but I don't want to talk about it."
  expect quoted_after([refusal, "A fern by {named}"]).is_empty()
}

// What the guide's own words leave alone.

test "the guide's own words avoid a declined subject" {
  var sitting = after(["/pass the sky and my hands"])
  for _ in 0..10 {
    expect not sitting.prompt().text().contains("sky")
      and not sitting.prompt().text().contains("hands")
    _ = sitting.hear(:pass(""), 0s)
  }

  expect sitting.prompt().text() == "What else is there?"
}

test "the remark doesn't speak of a subject that was declined on the way back" {
  subject = each("us", "tomorrow")
  sitting = after(["a teapot", "/turn", "I don't want to talk about {subject}."])
  expect remark.on(sitting.circle, sitting.declined).changed.text()
    == "You wrote 1 line on the way back, and only you can say."
}

// Days.

test "a writer who declines today isn't asked about it" {
  expect not after(["/pass today", "/pass"]).prompt().text().contains("today")
  expect quoted_after(["I don't want to talk about yesterday.", "Yesterday the vet came."])
    .is_empty()
}

test "a day that's declined is in no later question, and no line about it is quoted" {
  day = each("today", "tonight", "tomorrow", "yesterday")
  refusal = each(
    "/pass {day}",
    "I don't want to talk about {day}.",
    "I can't talk about {day} or Mum",
    "Please don't ask about Mum and {day}",
    "{day} is something I don't want to talk about",
    "It's about {day}, but I'd rather not discuss it",
  )
  var sitting = after([refusal])
  for _ in 0..5 {
    expect not sitting.prompt().text().contains(day)
    _ = sitting.hear(:pass(""), 0s)
  }

  for line in ["{day} the vet", "The vet, {day}", "{day.upper_ascii()}, the vet", "{day}'s vet"] {
    expect quoted_after([refusal, line]).is_empty()
  }
}

test "a day isn't declined for saying when" {
  refusal =
    each("I can't talk about Mum today", "Today I don't want to talk about Mum", "Not today")
  expect quoted_after([refusal, "I saw a fern today"]) == ["a fern"]
}
