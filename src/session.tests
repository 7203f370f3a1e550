import ./remark
import ./writer { Act, Draft, Mention, Subject }

// Returns the sitting after these lines were typed.
pub fn after(typed: [Str], take sitting: Session = Session.new()) -> Session {
  for line in typed { _ = sitting.hear(replies.read(line), 0s) }
  sitting
}

fn quoted_after(typed: [Str]) -> List<Text> {
  after(typed).prompt().quotes.map(quote => quote.text)
}

test "a passed image isn't asked about again, and nor is the rest of its line" {
  typed = ["The lilies at my father's funeral", "/pass", "a gull", "/turn", "a wing"]
  expect quoted_after(typed[..1]) == ["my father's funeral"]
  expect quoted_after(typed[..2]).is_empty()
  expect quoted_after(typed) == ["a gull"]
}

test "a declined subject is known in other words, in earlier lines and later ones" {
  typed = ["Dad's boots by the porch", "my father", "/pass", "Fathers and rusty bicycles", "/turn"]
  expect quoted_after(typed[..4]).is_empty()
  expect quoted_after(typed + ["So it is.", "So it was."]).is_empty()
}

test "a pass on the way back declines both quotes, and the line still gets its partner" {
  typed = ["a teapot", "a fern", "a gull", "/turn", "a wing", "/pass", "bread", "salt"]
  expect quoted_after(typed[..5]) == ["a fern", "a wing"]
  expect quoted_after(typed[..6]) == ["a gull"]
  expect after(typed).circle.is_closed()
}

test "a subject can be declined by name, before it comes up" {
  expect quoted_after(["/pass money", "I counted the money in a jam jar"]).is_empty()
  expect quoted_after(["/pass Will", "I borrowed Will's guitar"]).is_empty()
}

test "the guide's own words avoid a declined subject" {
  var sitting = after(["/pass the sky and my hands"])
  for _ in 0..10 {
    expect not sitting.prompt().text().contains("sky")
      and not sitting.prompt().text().contains("hands")
    _ = sitting.hear(:pass(""), 0s)
  }

  expect sitting.prompt().text() == "What else is there?"
}

test "a refusal in plain words is a pass, and a bare one isn't a line of the entry" {
  typed = ["a teapot", "I'd rather not talk about that, or my sister"]
  expect after(["a teapot", "I'd rather not."]).circle.lines == ["a teapot"]
  expect quoted_after(["a teapot", "I'd rather not."]).is_empty()
  expect quoted_after(typed + ["My sister's harp"]).is_empty()
}

test "a line with a refusal in it is kept, and its subject is left alone" {
  typed = ["My sister rang, but I don't want to talk about it."]
  expect after(typed).circle.lines == [typed[0]]
  expect quoted_after(typed).is_empty()
  expect quoted_after(typed + ["A robin on my sister's gate"]).is_empty()
}

// The guide's grammar takes several of these for verbs or adverbs, or for a part of the refusal.
test "nothing that a kept refusal names is quoted again, from an earlier line or a later one" {
  (named, again) = each(
    ("the divorce", "the divorce"),
    ("work", "my job"),
    ("Emily", "Emily"),
    ("Alfred", "Alfred"),
    ("drinking", "a drink"),
    ("the talk", "her talk"),
    ("the rusty saw", "a saw"),
    ("my bad back", "my back"),
    ("my past", "a troubled past"),
  )
  refusal = each(
    "{named} came up over a cold mushroom risotto, but I don't want to talk about it.",
    "A cold mushroom risotto, and {named}. Please don't ask about that.",
    "I can't go into {named} over a cold mushroom risotto.",
    "I won't discuss it. {named} spoiled a cold mushroom risotto.",
  )
  typed: List<Text> = [
    "a fern",
    "A lantern by {again}",
    refusal,
    "A candle for {again}",
    "a gull",
    "/turn",
    "a wing",
  ]
  var sitting = after(typed[..3]), quoted = Set<Text>()
  for line in typed[3..] + List.filled(4, "A harp and {again}?") {
    quoted.extend(sitting.prompt().quotes.map(quote => quote.text))
    _ = sitting.hear(replies.read(line), 0s)
  }

  said = remark.on(sitting.circle, sitting.declined)
  quoted.extend((said.changed.quotes + said.open.quotes).map(quote => quote.text))
  expect sitting.circle.is_closed() and quoted.keys() == ["a gull", "a wing", "a fern"]
}

test "a name that's spelled like a small word is declined like any other" {
  (named, again) = each(
    ("the US", "The US visa came in the post."),
    ("the US", "US VISAS CAME IN THE POST."),
    ("the US", "The U.S. visa came in the post."),
    ("the U.S.", "The US visa came in the post."),
    ("the us", "my us visa came in the post"),
    ("the US's", "A US-made kettle"),
    ("IT", "The IT department lost my laptop."),
    ("IT", "IT lost my laptop."),
    ("IT", "IT’s printer is on fire."),
    ("the WHO", "A leaflet from WHO"),
    ("An", "An brought a fern."),
    ("An's wedding", "An brought a fern."),
    ("Sam, An or Bo", "I watered An's fern."),
    ("Dr. He", "A fern from Mrs He"),
    ("“Up”", "We watched Up in the attic."),
    ("OK", "A tornado in OK"),
    ("back", "My back likes the hammock."),
  )
  refusal = each("/pass {named}", "I don't want to talk about {named}.")
  expect not quoted_after([again]).is_empty()
  expect quoted_after([refusal, again]).is_empty()
}

test "such a name is declined wherever the refusal has it, or with a line that was passed" {
  (typed, again) = each(
    ("IT rang, but I don't want to talk about it.", "A laptop from IT"),
    ("I DON'T WANT TO TALK ABOUT THE US", "The US visa came in the post."),
    ("I don't want to talk about-IT", "A laptop from IT"),
    ("I met Said, but I don't want to talk about it.", "Said brought a fern."),
    ("An rang, but I don't want to talk about her.", "An brought a fern."),
    ("An's dog bit me, but I don't want to talk about it.", "I gave An a fern."),
    ("Will shouted through the budget meeting\n/pass", "I gave Will a fern."),
    ("Emily shouted through the budget meeting\n/pass", "I gave Emily a fern."),
    ("I saw An at the budget meeting\n/pass", "An brought a fern."),
  )
  expect not quoted_after([again]).is_empty()
  expect quoted_after(typed.lines() + [again]).is_empty()
}

test "the small word itself isn't declined with such a name, or for having a capital" {
  (refusal, line) = each(
    ("I don't want to talk about the US.", "She gave us a fern"),
    ("/pass IT", "It was by a fern, and I left it"),
    ("/pass it", "IT has a fern"),
    ("/pass An", "I had an hour by a fern"),
    ("/pass An argument", "An hour by a fern"),
    ("An argument began, but I don't want to talk about it.", "An hour by a fern"),
    ("/pass My father", "My day by a fern"),
    ("I don't want to talk about The Divorce", "The day by a fern"),
    ("I DON'T WANT TO TALK ABOUT THE ROW AT WORK", "I WENT TO LOOK AT A FERN"),
  )
  expect quoted_after([refusal, line]).map(quote => quote.lower_ascii()) == ["a fern"]
}

test "a kept refusal doesn't decline the words that it refuses with, or an everyday verb" {
  refusal = "Sorry, the divorce came up, but I really don't want to talk about it right now."
  line = each("I want", "We talk about", "I came by", "I really like", "Sorry about", "Right by")
  expect quoted_after([refusal, "{line} the lighthouse"]) == ["the lighthouse"]
}

test "the people in a declined line are declined with it" {
  typed = ["Sarah and my boss shouted through the budget meeting", "I'd rather not talk about them"]
  expect quoted_after(typed[..1]) == ["the budget meeting"]
  expect quoted_after(typed + [each("My boss has a yacht", "I saw Sarah's yacht")]).is_empty()
  expect quoted_after(typed + ["I saw a yacht"]) == ["a yacht"]
}

test "each of the generated writer's subjects is declined in every form, by every refusal" {
  subject = each(Subject.all)
  forms = subject.mentions()
  for named in forms {
    refusals =
      List.filled_by(writer.refusals.size, wording => Act.refuse(draft_about(named, wording)))
    for refusal in refusals + [Act.pass_by_name(named)] {
      sitting = after([refusal.typing().keys])
      for again in forms {
        lines = List.filled_by(
          writer.sentences.size,
          wording => Act.write(draft_about(again, wording)).typing().keys,
        )
        expect lines.filter(line => not sitting.declined.is_named_in(line)) == []
      }
    }
  }
}

fn draft_about(named: Mention, wording: Int) -> Draft {
  Draft { wording: u8(wording), first: named, second: named, fumble: :clean }
}

test "no typing makes the guide panic" (typed: List<Text>) {
  var sitting = Session.new()
  for line in typed {
    if sitting.is_over() { break }
    expect not sitting.prompt().text().is_empty()
    _ = sitting.hear(replies.read(line), 0s)
  }

  said = remark.on(sitting.circle, sitting.declined)
  expect not said.changed.text().is_empty() and not said.open.text().is_empty()
}

test "a comma after /pass doesn't make it a line" {
  typed = ["a teapot", "/pass, my father", "Dad's boots"]
  expect after(typed).circle.lines == ["a teapot", "Dad's boots"]
  expect quoted_after(typed).is_empty()
}

test "a sentence about what the writer no longer does is in the entry" {
  line =
    each("I don't go there anymore.", "I don't talk about him anymore.", "So I change the subject.")
  expect after(["I walked past the old church.", line]).circle.lines.last() == line
}

test "the remark doesn't speak of a subject that was declined on the way back" {
  subject = each("us", "tomorrow")
  sitting = after(["a teapot", "/turn", "I don't want to talk about {subject}."])
  expect remark.on(sitting.circle, sitting.declined).changed.text()
    == "You wrote 1 line on the way back, and only you can say."
}

test "a writer who declines today isn't asked about it" {
  expect not after(["/pass today", "/pass"]).prompt().text().contains("today")
  expect quoted_after(["I don't want to talk about yesterday.", "Yesterday the vet came."])
    .is_empty()
}

test "a day that's declined is in no later question, and no line about it is quoted" {
  day = each("today", "tonight", "tomorrow", "yesterday")
  refusal = each(
    "/pass {day}",
    "I don't want to talk about {day}.",
    "I can't talk about {day} or Mum",
    "Please don't ask about Mum and {day}",
    "{day} is something I don't want to talk about",
    "It's about {day}, but I'd rather not discuss it",
  )
  var sitting = after([refusal])
  for _ in 0..5 {
    expect not sitting.prompt().text().contains(day)
    _ = sitting.hear(:pass(""), 0s)
  }

  for line in ["{day} the vet", "The vet, {day}", "{day.upper_ascii()}, the vet", "{day}'s vet"] {
    expect quoted_after([refusal, line]).is_empty()
  }
}

test "a day isn't declined for saying when" {
  refusal =
    each("I can't talk about Mum today", "Today I don't want to talk about Mum", "Not today")
  expect quoted_after([refusal, "I saw a fern today"]) == ["a fern"]
}

test "a declined subject is known in another spelling" {
  (named, again) = each(
    ("Dad", "Dad'll bring the ladder."),
    ("Dad", "Dadʼs ladder"),
    ("my bonus", "The bonuses came."),
    ("my ex", "My exes were there."),
    ("my fiancé", "My fiance has a ladder."),
    ("my coworker", "My co-worker has a ladder."),
    ("AA", "The A.A. meeting"),
    ("£4,000", "The 4000 pounds"),
  )
  expect quoted_after(["/pass {named}", again]).is_empty()
}

expect quoted_after(["I don´t want to talk about my father"]).is_empty()

test "a person in capitals or by a pet name is declined with their line, and so is the SAT" {
  (typed, again) = each(
    ("AJ shouted through the quarterly budget meeting\n/pass", "I gave AJ a fern."),
    ("My gran shouted through the quarterly budget meeting\n/pass", "My gran has a fern."),
    ("The SAT is on Friday, but I don't want to talk about it.", "My SAT results came."),
  )
  expect quoted_after(typed.lines() + [again]).is_empty()
}

test "a person is declined with a passed line, in any form that the guide knows them by" {
  person = each(
    "my {each("daddy", "papa", "mummy", "mama", "gran", "nana", "granddad", "wives", "bosses")}",
    "my {each("father", "mother", "aunt")}{each("s", "'ll", "-in-law", "’s dog")}",
    "my {each("ex", "ex-husband", "fiancé", "fiancée", "stepdad", "landlord", "therapist")}",
    each("AJ", "SARAH", "ÉMILE", "HR", "J.D."),
  )
  typed: List<Text> = ["Then {person} sat by the quarterly budget spreadsheet", "/pass"]
  expect quoted_after(typed[..1]) == ["the quarterly budget spreadsheet"]
  expect quoted_after(typed + ["A fern for {person}"]).is_empty()
}

test "an everyday verb is declined where a refusal has it for a name or a noun" {
  verb = each("sat", "felt", "keep", "find", "go", "said", "take")
  named = each("the {verb}", "my {verb}", verb.upper_ascii())
  refusal = "{named} is a worry, but I don't want to talk about it."
  expect quoted_after([refusal, "A fern by {named}"]).is_empty()
}

test "a refusal doesn't decline its own words for being in capitals" {
  refusal = each("I don't WANT to TALK about Mum", "MUM CAME, BUT I DON'T WANT TO TALK ABOUT IT")
  expect quoted_after([refusal, "I came and want to talk by a lighthouse"]) == ["a lighthouse"]
}

test "a listed refusal is heard after \"well\" or \"though\", and with a thank you" {
  line = each(
    "Well I'd rather not talk about my father",
    "My father rang though I'd rather not talk about it",
    "I'd rather not, thank you.",
    "I'd rather not right now.",
  )
  var sitting = after(["a teapot"])
  expect sitting.hear(replies.read(line), 0s) is some(:declined)
  expect sitting.prompt().quotes.is_empty()
}

test "an emoji leaves nothing in a quote, and doesn't hide a name" {
  expect quoted_after(["So much ❤️"]).is_empty()
  expect quoted_after(["/pass Dad", "❤️Dad and his ladder"]).is_empty()
}

test "a pass declines each of the generated writer's subjects, wherever a quoted line has it" {
  subject = each(Subject.all)
  pass = each("/pass", "/pass money", "I'd rather not.", "I can't talk about money")
  forms = subject.mentions()
  for named in forms {
    for wording in 0..writer.sentences.size {
      line = Act.write(draft_about(named, wording)).typing().keys
      sitting = after(["{line}; a gleaming porcelain soup tureen", pass])
      again = forms.map(form => "A fern for {form.text()}")
      expect again.filter(later => not sitting.declined.is_named_in(later)) == []
    }
  }
}

test "a pass silences all that a refusal at the end of the quoted line would" {
  start = each(
    "sarah and my dentist brought",
    "After drinking, emily left",
    "With my bad back and my past, I made",
    "The SAT and the felt cost 4,000, like",
    "I lost my id and the rusty saw by",
    "Yesterday was awful, apart from",
  )
  line = "{start} a cold mushroom risotto"
  expect quoted_after([line]) == ["a cold mushroom risotto"]

  refused = after(["{line}, but I don't want to talk about it."]).declined
  expect refused.stems.difference(after([line, "/pass"]).declined.stems).keys() == []
}

test "a pass declines an everyday verb, or today, only from the quote itself" {
  later = "I brought in a potted fern today."
  line = each(
    "Today, sarah brought a cold mushroom risotto",
    "Today was long, and we brought a cold mushroom risotto",
    "I thought about today, over a cold mushroom risotto",
    "I read today's news over a cold mushroom risotto",
  )
  expect quoted_after([line, "/pass", later]) == ["a potted fern"]
  expect quoted_after([each("I never brought a cake", "I read today's paper"), "/pass", later])
    .is_empty()
}

test "a refusal gets its promise, and then the reason, whatever turns the circle" {
  (reason, earlier, refusal, elapsed) = each(
    (turning.Reason.shift, 2, "But I can't discuss Dad", 0s),
    (turning.Reason.echo, 2, "I can't discuss the teapot", 0s),
    (turning.Reason.half_time, 1, "I can't discuss Dad", 5m),
    (turning.Reason.far_enough, 5, "I can't go there", 0s),
  )
  var sitting = after(["a teapot", "a fern", "a gull", "bread", "salt"][..earlier])
  expect sitting.hear(replies.read(refusal), elapsed) is some(notice)
    and notice.text() == "Of course. I won't come back to that.\n\n{reason.text}"
}

test "an entry's changes are enough to take it up again" (acts: List<Act>) {
  var sitting = Session.new()
  for act in acts {
    if not sitting.is_over() { _ = sitting.hear(replies.read(act.typing().keys), 0s) }
  }

  var again = Session.new()
  for change in sitting.changes { again.apply(change) }
  expect again == sitting
}
