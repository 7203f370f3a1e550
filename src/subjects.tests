// These go through a sitting, to see that a declined subject is found when it comes up again.
import ./session { after, quoted_after }
import ./writer { Act, Draft, Mention, Subject }

// Spellings.

test "a declined subject is known in another spelling" {
  (named, again) = each(
    ("Dad", "Dad'll bring the ladder."),
    ("Dad", "Dadʼs ladder"),
    ("my bonus", "The bonuses came."),
    ("my ex", "My exes were there."),
    ("my fiancé", "My fiance has a ladder."),
    ("my coworker", "My co-worker has a ladder."),
    ("AA", "The A.A. meeting"),
    ("£4,000", "The 4000 pounds"),
  )
  expect quoted_after(["/pass {named}", again]).is_empty()
}

expect quoted_after(["I don´t want to talk about my father"]).is_empty()

test "an emoji leaves nothing in a quote, and doesn't hide a name" {
  expect quoted_after(["So much ❤️"]).is_empty()
  expect quoted_after(["/pass Dad", "❤️Dad and his ladder"]).is_empty()
}

// Names that are spelled like small words.

test "a name that's spelled like a small word is declined like any other" {
  (named, again) = each(
    ("the US", "The US visa came in the post."),
    ("the US", "US VISAS CAME IN THE POST."),
    ("the US", "The U.S. visa came in the post."),
    ("the U.S.", "The US visa came in the post."),
    ("the us", "my us visa came in the post"),
    ("the US's", "A US-made kettle"),
    ("IT", "The IT department lost my laptop."),
    ("IT", "IT lost my laptop."),
    ("IT", "IT’s printer is on fire."),
    ("the WHO", "A leaflet from WHO"),
    ("An", "An brought a fern."),
    ("An's wedding", "An brought a fern."),
    ("Sam, An or Bo", "I watered An's fern."),
    ("Dr. He", "A fern from Mrs He"),
    ("“Up”", "We watched Up in the attic."),
    ("OK", "A tornado in OK"),
    ("back", "My back likes the hammock."),
  )
  refusal = each("/pass {named}", "I don't want to talk about {named}.")
  expect not quoted_after([again]).is_empty()
  expect quoted_after([refusal, again]).is_empty()
}

test "such a name is declined wherever the refusal has it, or with a line that was passed" {
  (typed, again) = each(
    ("IT rang, but I don't want to talk about it.", "A laptop from IT"),
    ("I DON'T WANT TO TALK ABOUT THE US", "The US visa came in the post."),
    ("I don't want to talk about-IT", "A laptop from IT"),
    ("I met Said, but I don't want to talk about it.", "Said brought a fern."),
    ("An rang, but I don't want to talk about her.", "An brought a fern."),
    ("An's dog bit me, but I don't want to talk about it.", "I gave An a fern."),
    ("Will shouted through the budget meeting\n/pass", "I gave Will a fern."),
    ("Emily shouted through the budget meeting\n/pass", "I gave Emily a fern."),
    ("I saw An at the budget meeting\n/pass", "An brought a fern."),
  )
  expect not quoted_after([again]).is_empty()
  expect quoted_after(typed.lines() + [again]).is_empty()
}

test "the small word itself isn't declined with such a name, or for having a capital" {
  (refusal, line) = each(
    ("I don't want to talk about the US.", "She gave us a fern"),
    ("/pass IT", "It was by a fern, and I left it"),
    ("/pass it", "IT has a fern"),
    ("/pass An", "I had an hour by a fern"),
    ("/pass An argument", "An hour by a fern"),
    ("An argument began, but I don't want to talk about it.", "An hour by a fern"),
    ("/pass My father", "My day by a fern"),
    ("I don't want to talk about The Divorce", "The day by a fern"),
    ("I DON'T WANT TO TALK ABOUT THE ROW AT WORK", "I WENT TO LOOK AT A FERN"),
  )
  expect quoted_after([refusal, line]).map(quote => quote.lower_ascii()) == ["a fern"]
}

// People in a passed line.

test "the people in a declined line are declined with it" {
  typed = ["Sarah and my boss shouted through the budget meeting", "I'd rather not talk about them"]
  expect quoted_after(typed[..1]) == ["the budget meeting"]
  expect quoted_after(typed + [each("My boss has a yacht", "I saw Sarah's yacht")]).is_empty()
  expect quoted_after(typed + ["I saw a yacht"]) == ["a yacht"]
}

test "a person in capitals or by a pet name is declined with their line, and so is the SAT" {
  (typed, again) = each(
    ("AJ shouted through the quarterly budget meeting\n/pass", "I gave AJ a fern."),
    ("My gran shouted through the quarterly budget meeting\n/pass", "My gran has a fern."),
    ("The SAT is on Friday, but I don't want to talk about it.", "My SAT results came."),
  )
  expect quoted_after(typed.lines() + [again]).is_empty()
}

test "a person is declined with a passed line, in any form that the guide knows them by" {
  person = each(
    "my {each("daddy", "papa", "mummy", "mama", "gran", "nana", "granddad", "wives", "bosses")}",
    "my {each("father", "mother", "aunt")}{each("s", "'ll", "-in-law", "’s dog")}",
    "my {each("ex", "ex-husband", "fiancé", "fiancée", "stepdad", "landlord", "therapist")}",
    each("AJ", "SARAH", "ÉMILE", "HR", "J.D."),
  )
  typed: List<Text> = ["Then {person} sat by the quarterly budget spreadsheet", "/pass"]
  expect quoted_after(typed[..1]) == ["the quarterly budget spreadsheet"]
  expect quoted_after(typed + ["A fern for {person}"]).is_empty()
}

// Every subject of the generated writer.

fn draft_about(named: Mention, wording: Int) -> Draft {
  Draft { wording: u8(wording), first: named, second: named, fumble: :clean }
}

test "each of the generated writer's subjects is declined in every form, by every refusal" {
  subject = each(Subject.all)
  forms = subject.mentions()
  for named in forms {
    refusals =
      List.filled_by(writer.refusals.size, wording => Act.refuse(draft_about(named, wording)))
    for refusal in refusals + [Act.pass_by_name(named)] {
      sitting = after([refusal.typing().keys])
      for again in forms {
        lines = List.filled_by(
          writer.sentences.size,
          wording => Act.write(draft_about(again, wording)).typing().keys,
        )
        expect lines.filter(line => not sitting.declined.is_named_in(line)) == []
      }
    }
  }
}

test "a pass declines each of the generated writer's subjects, wherever a quoted line has it" {
  subject = each(Subject.all)
  pass = each("/pass", "/pass money", "I'd rather not.", "I can't talk about money")
  forms = subject.mentions()
  for named in forms {
    for wording in 0..writer.sentences.size {
      line = Act.write(draft_about(named, wording)).typing().keys
      sitting = after(["{line}; a gleaming porcelain soup tureen", pass])
      again = forms.map(form => "A fern for {form.text()}")
      expect again.filter(later => not sitting.declined.is_named_in(later)) == []
    }
  }
}
