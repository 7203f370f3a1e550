import ./refusal_wordings
import ./subjects

// The first two rows of README.md's table, written out apart from the code's lists.
const listed_starts = """
  don't want to, do not want to, don't wanna, rather not, prefer not to, not ready to, not going to,
  can't, cannot, won't, let's not, can we not, don't, do not, stop
  """

const listed_ends = """
  talk about, talking about, write about, speak about, speak of, discuss, go into, get into,
  go there, answer that, answer this, ask about, ask me about, asking about, asking me about,
  mention, bring up
  """

const listed_before_thinking = "rather not, prefer not to, not ready to, let's not"

// The last row of README.md's table, and the words that may lead up to any row.
const listed_whole_lines = """
  no, nope, pass, skip, skip it, skip that, skip this, not that, not now, not right now, not today,
  no comment, leave it, leave that, rather not, rather not say, rather not answer, prefer not to,
  prefer not to say, don't want to, don't want to say, don't want to answer, change the subject,
  ask me something else
  """

const listed_leads = "I, I'd, well, sorry, really, please, oh"

fn items(list: Str) -> List<Str> { list.split(',').map(item => item.trim()) }

fn listed_openings() -> List<Text> {
  items(listed_starts).flat_map(start => items(listed_ends).map(end => "{start} {end}"))
    + items(listed_before_thinking).map(start => "{start} think about")
}

fn spellings(wording: Str) -> List<Text> {
  Set.of(["{wording}", wording.replace("'", ""), wording.replace("cannot", "can not")]).keys()
}

fn each_plain_refusal() -> Str {
  each(
    "I don't want to talk about",
    "I don’t want to think about",
    "i DON'T feel like talking about",
  )
}

// Returns up to two of those words, each with or without a comma.
fn each_lead() -> Text {
  leads = [""] + items(listed_leads).flat_map(word => ["{word} ", "{word}, "].list())
  leads[each(0..leads.size)] + leads[each(0..leads.size)]
}

// Tests for a refusal that's kept in the entry, and declines `named` and nothing else.
fn is_kept_declining(line: Str, named: Str) -> Bool {
  find(line) is some(:kept(subject))
    and Set.of(subjects.stems_to_decline(subject)) == Set.of(subjects.stems_to_decline(named))
}

// Wordings that count anywhere.

test "a plain refusal counts wherever it stands" (before: Text, after: Text) {
  gap = each(" ", "-", "—", " “", "...")
  expect find("{before} divorce{gap}{each_plain_refusal()}{gap}biopsy {after}")
      is some(:kept(subject))
    and subject.contains("divorce")
    and subject.contains("biopsy")
}

test "a plain refusal that names nothing is bare, wherever it stands" {
  (before, after) =
    each(("", "that right now"), ("Right now", "it"), ("That's something", ""), ("That", ""))
  expect find("{before} {each_plain_refusal()} {after}.") == :bare
}

expect find("Sam is someone I just really do not want to think about") is some(:kept(_))

// Wordings that open a clause.

test "a refusal can name its subject" {
  line = each(
    "I don't want to talk about my father.",
    "Sorry, I'd really rather not write about my father",
    "Please stop asking about my father!",
    "No. I'm not ready to discuss my father",
  )
  expect find(line) == :kept("my father")
}

test "a refusal can be a part of a longer line" {
  expect find("The garden was wet but I don't want to talk about work, money or Sam")
    == :kept("the garden was wet, work, money or sam")
}

test "every listed wording is heard in every spelling, and means the same in each" {
  lead = each("", "I ", "Dad rang and I really ", "She tried and ")
  for wording in listed_openings() {
    for spelled in spellings(wording) {
      expect is_kept_declining("I {spelled} my father", "my father")
      for object in ["it", "my father"] {
        expect find("{lead}{spelled} {object}") == find("{lead}{wording} {object}")
      }
    }
  }
}

test "every listed wording is heard where a clause opens without a comma" {
  lead = each(
    "Well ",
    "OK ",
    "Anyway ",
    "Oh well ",
    "Dad rang {each("though", "although", "yet", "and", "so", "then")} ",
    "I {each("think", "guess")} ",
    "Dad-",
  )
  unwilling_writer =
    each("I'd rather not", "I’m not ready to", "I really can't", "let's not", "please don't")
  if lead == "Dad-" and not unwilling_writer.starts_with("I") { return }

  for wording in refusal_wordings.discussing {
    expect find("{lead}{unwilling_writer} {wording} Mum") is some(:kept(subject))
      and subject.contains("mum")
  }
}

test "every wording that opens a clause is heard after any lead that's listed" {
  set_time_limit(120s)
  lead = each_lead()
  for wording in items(listed_starts) {
    expect is_kept_declining("{lead}{wording} discuss my father.", "my father")
  }
}

// Wordings that are the whole line.

test "a short refusal names no subject" {
  line =
    each("pass", "Skip.", "No.", "No, thanks", "I’d rather not.", "Not that, please", "No comment")
  expect find(line) == :bare
}

test "a short refusal is bare with any courtesy beside it" {
  before = each("", "Well, ", "Well ", "Ok ", "Thank you, but ")
  after = each(
    "",
    ", thank you.",
    " thanks",
    " right now",
    " for now, if that's okay",
    ", if you don't mind",
    ", OK?",
  )
  expect find("{before}{each("I'd rather not", "Skip that", "I'd prefer not to say")}{after}")
    == :bare
}

expect find(each("No thank you", "No, thank you very much.", "Not right now.")) == :bare

test "every whole-line wording is a bare refusal, with any lead and any ending that's listed" {
  set_time_limit(120s)
  lead = each_lead()
  for wording in items(listed_whole_lines) {
    // "I skip it" and its like tell what the writer does.
    is_deed = ["skip", "leave", "change"].any(verb => wording.starts_with(verb))
    if is_deed and lead.replace(",", "").words().has("I") { continue }

    for ending in ["", " thank you", ", thank you", " right now", ", right now"] {
      line = "{lead}{wording}{ending}."
      expect (line, find(line)) == (line, some(:bare))
    }
  }
}

// Lines that are no refusal.

test "other people's refusals, and the writer's past ones, are just writing" {
  line = each(
    "They don't want to talk about it.",
    "I didn't want to talk about it",
    "They don't feel like talking about it",
    "I can't think about anything but the sea",
    "It's a shop I can't go into without spending",
    "No rain today",
    "I pass the bakery",
    "I don't want to leave",
    "Not today, said the heron",
    "Today.",
    "",
  )
  expect find(line) is none
}

test "those words make no refusal of other writing" {
  line = each(
    "Thank you.",
    "Well, okay.",
    "Not that well.",
    "No, not yet.",
    "I leave it for now.",
    "We eat and don't mention the war",
    "She smiled though she won't talk about it",
  )
  expect find(line) is none
}

test "a line with no or well in it that says more is just a line" {
  line = each(
    "Well, no, I went home.",
    "No well.",
    "No, {each("I'm well", "I am well thank you", "really well", "really well thanks")}.",
    "I'm well, pass.",
    "No comment from Dad.",
    "No please comment.",
    "No thanks to you.",
    "Sorry, comment.",
    "Oh well, right now.",
    "{each("Hmm,", "Anyway")} no.",
  )
  expect find(line) is none
}

test "the list is closed: stress, spelling and thinking make no other line a refusal" {
  line = each(
    "I {each("can't", "cannot", "won't", "don't", "do not", "don't wanna")} think about the sea",
    "{each("Can we not", "I'm not going to")} think about the sea",
    "{each("I can't stop", "Stop")} thinking about the sea.",
    "{each("They", "Mum and Dad")} {each("still", "definitely")} don't want to talk about it",
    "I {each("often", "always")} can't talk about it",
    "I {each("still", "even", "ever", "definitely")} {each("don't want to", "pass")}",
    "{each("Still", "Definitely")} {each("no", "not", "not today")}",
    "I dont want to",
  )
  expect find(line) is none
}

// Bare or kept.

test "a refusal of the question itself is bare" {
  line = each(
    "I'd rather not answer that question.",
    "Let's not go there today",
    "Id rather not discuss it any further",
    "I don't want to think about it",
    "I don't want to talk about it or think about it ever again, thank you very much.",
  )
  expect find(line) == :bare
}

test "a subject that looks like padding, or isn't a word, still says more" {
  line = each(
    "I don't want to talk about today",
    "I can't go into tonight",
    "No ID today.",
    "I can't go into her stuff",
    "I don't want to talk about 💔",
    "I don't want to talk about £££",
    "No, ½",
  )
  expect find(line) is some(:kept(_))
}

// The proof can't speak for these, since each of their words is in bare.stet.
test "a word that can serve a refusal says more when it's the subject" {
  subject = each(
    "change",
    "talking",
    "mind",
    "stuff",
    "me",
    "you",
    "that comment",
    "her question",
    "leave",
    "going there",
  )
  expect find("I don't want to talk about {subject}") == :kept(subject)
}

test "a name that's spelled like a pronoun says more" {
  expect find("I don't want to talk about {each("IT", "It", "Her", "any of IT", "OK")}.")
    is some(:kept(_))
}

test "capitals that only shout or stress leave a refusal bare" {
  line = each(
    "I DON'T WANT TO TALK ABOUT IT",
    "I Don't Want To Talk About It",
    "I do NOT want to talk about THAT, OK?",
    "I don't want to talk about it EVER AGAIN",
    "I don't want to talk about it AT ALL",
    "NO, thanks",
  )
  expect find(line) == :bare
}

fn each_going() -> Str { each("go there", "go into it", "get into that") }

test "where the writer can't or won't go is never bare, and names nothing by itself" {
  lead = each("I", "i just", "But I really", "Well I", "No. Sorry, I", "Don't ask about it, and I")
  going = each_going()
  for unable in ["can't", "cant", "can’t really", "cannot", "can not", "won't", "wont", "CAN'T"] {
    for tail in ["", " anymore.", " today", " again, thank you.", ". Skip it."] {
      expect is_kept_declining("{lead} {unable} {going}{tail}", "")
    }
  }
}

test "the same going is bare after any other wording, and so is other talk after those" {
  line = each(
    "{each("I'd rather not", "Don't", "Let's not", "I don't want to", "Can't")} {each_going()}.",
    "I {each("can't", "cannot", "won't")} {each("talk about her", "discuss it", "answer that")}.",
  )
  expect find(line) == :bare
}

// Statements, with or without a pause after "I".

test "a sentence that tells what the writer does is never bare" {
  subject = each("I", "But I just", "No, I really")
  object = each("it", "her anymore")
  unwilling = each("don't", "do not", "stop")
  for deed in refusal_wordings.discussing {
    expect find("{subject} {unwilling} {deed} {object}.") is some(:kept(_))
  }
}

test "a statement that ends like a short refusal is never bare" {
  statement = each(
    "I {each("", "just ")}{each("change the subject", "leave it", "skip that")}",
    "{each("I'm", "I am", "I'm really")} {each("not that", "not now", "not today")}",
    "No, I {each("am", "would")}",
  )
  expect find("{each("", "And ")}{statement}.") is not some(:bare)
}

expect find("I'm well thanks don't ask about it.") is not some(:bare)

test "the same words are bare as a request or a wish" {
  line = each(
    "Don't go there.",
    "I'm sorry don't ask about it",
    "Please stop asking about her",
    "I don't wanna go there",
    "I do not want to go into it",
    "I don't feel like talking about it",
    "I don't want to.",
    "I'm not going to talk about it",
    "Just leave it",
    "I'd skip that",
    "I pass",
    "No, I'm sorry",
  )
  expect find(line) == :bare
}

fn each_pause() -> Str { each("... ", "…", " . . . ", ", ", " - ", "--", "—", " – ") }

fn listed_verbs() -> List<Text> {
  items(listed_starts).flat_map(start => ["{start} talk about her", "{start} go there"].list())
    + items(listed_whole_lines).map(wording => "{wording}")
}

test "a line with a pause between I and its verb is read as it is without" {
  set_time_limit(120s)
  pause = each_pause()
  lead = each("I", "No. But I", "Don't ask about it, and I")
  for gaps in ["_", " just_", "_honestly_", " really_really ", "_well_", "_I_"] {
    for verb in listed_verbs() {
      line = "{lead}{gaps.replace("_", pause)}{verb}."
      unpaused = find("{lead}{gaps.replace("_", " ")}{verb}.")
      expect (line, find(line) is some(:bare)) == (line, unpaused is some(:bare))
      expect (line, find(line) is none) == (line, unpaused is none)
    }
  }
}

test "whatever comes between I and its verb, a pause loses neither the line nor its refusal" {
  pause = each_pause()
  aside = each("right now", "for now", "OK", "though", "again", "if you don't mind", "for one")
  for verb in listed_verbs() {
    line = "I{pause}{aside}{pause}{verb}."
    expect (line, find(line) is some(:bare)) == (line, false)
    if find("{aside}{pause}{verb}.") is not none {
      expect (line, find(line) is none) == (line, false)
    }
  }
}

// Stress.

fn each_stress() -> Str {
  each("still", "even", "ever", "definitely", "EVER", "ever, ever", "definitely still")
}

// Returns the wording with `stress` before each of its words in turn.
fn stressed(wording: Str, stress: Str) -> List<Text> {
  parts = wording.words().list()
  List.filled_by(parts.size, at => "{parts[..at].join(" ")} {stress} {parts[at..].join(" ")}")
}

test "a stressed wording is heard and kept, and declines just what its line names" {
  set_time_limit(120s)
  stress = each(each_stress(), "definitely really still")
  (object, named) = each(("my father", "my father"), ("it", ""))
  lines = listed_openings()
    .flat_map(wording => spellings(wording))
    .flat_map(wording => stressed("I {wording}", stress))
  expect lines.first_where(line => not is_kept_declining("{line} {object}.", named)) == none
}

test "a stressed wording is heard wherever the plain one would be" {
  (lead, wording) = each(
    ("Dad is someone", each_plain_refusal()),
    (
      each("Dad,", "Dad.", "Dad rang and", "Dad rang but"),
      each("I cannot discuss", "let's not mention"),
    ),
  )
  stress = each_stress()
  for line in spellings(wording).flat_map(spelled => stressed(spelled, stress)) {
    expect is_kept_declining("{lead} {line}", "Dad")
  }
}

test "a word of stress that follows the wording is as any other word" {
  expect find("I can't talk about it ever. Please don't ask about it.") == :bare
  expect is_kept_declining("I don't even want to talk about Even", "Even")
}

// Abbreviations.

test "a refusal can open after the stop of an abbreviation" {
  expect is_kept_declining("I saw the Dr. I can't talk about my father.", "saw Dr, father")
  expect is_kept_declining("We met on Mill St. Let's not talk about it.", "met Mill St")
  expect is_kept_declining("The Dr. won't discuss it.", "Dr")
}

// Any word of up to three letters, since an abbreviation is short.
test "a refusal opens after a full stop, whatever word it follows" {
  set_time_limit(120s)
  letters = "abcdefghijklmnopqrstuvwxyz".char_list().map(letter => "{letter}")
  start = "{letters[each(0..letters.size)]}"
  for middle in letters + [""] {
    for end in letters + [""] {
      sentence = "We saw {start.upper_ascii()}{middle}{end}"
      expect find("{sentence}. Don't ask about it.") is some(:kept(subject))
        and find("{sentence}! Don't ask about it.") == :kept(subject)
    }
  }
}

test "every listed wording opens a sentence after an abbreviation, as after any other word" {
  set_time_limit(120s)
  sentence = each("I have MS", "I saw the Dr", "We met on Mill St", "I rang Mr. and Mrs")
  lead = each("", "I ", "Please ", "Well ", "OK ", "Sorry I really ", "Still I ", "I definitely ")
  for wording in listed_openings() {
    said = "{lead}{wording} my father."
    refusal = said[..1].upper_ascii() + said[1..]
    expect find("{sentence}. {refusal}") is some(:kept(subject))
      and find("{sentence}! {refusal}") == :kept(subject)
  }
}

test "an abbreviation stays with its name, and with its sentence, where no refusal opens" {
  expect find("The Dr won't discuss it.") is none
  expect find("Dr. Patel won't discuss it.") is none
  expect is_kept_declining("I can't talk about Dr. Who", "Dr Who")
  expect is_kept_declining("I can't talk about the Dr. today. Don't ask about it.", "Dr")
}
