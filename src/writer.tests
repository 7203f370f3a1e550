// A writer for generated sittings. Its lines are put together from parts, so a test knows what each
// one names, and what should be kept of it, without asking the guide.

pub table Subject | forms: Str {
  father          | "my father/Dad/my daddy/fathers/my father’s watch"
  mother          | "Mum/my mother/our mom"
  divorce         | "the divorce/divorces/the DIVORCE"
  job             | "my job/work/the jobs"
  teapot          | "the teapot/Blue  Teapots/a teapot-lid"
  lily            | "a lily/the lilies"
  emily           | "Emily/Emily's harp"
  zoe             | "Zoë/Zoe\u{308}/ZOË"
  rain            | "雨"
  year            | "1998"
  past            | "my past/a troubled past"
  states          | "the US/the U.S./US visas"
  helpdesk        | "IT/the IT department"
  friend          | "An/An’s guitar"
  tin             | "hammered tin/the tins"
  happiness       | "a happy hour/happy faces"
}

pub data Mention { subject: Subject, form: u8 }

// Returns a mention of the subject in each of its forms.
pub fn Subject.mentions(self) -> List<Mention> {
  List.filled_by(@forms.count("/") + 1, form => Mention { subject: self, form: u8(form) })
}

pub fn Mention.text(self) -> Str { pick(@subject.forms.split('/').list(), @form) }

fn pick(choices: [Str], choice: u8) -> Str { choices[Int(choice) % choices.size] }

// Each @A and @B is a place for a subject. Every one of these has an image of its own too.
pub const sentences = [
  "I saw @A by the lighthouse.",
  "A gull, then @A, then @B",
  "But I realise that @A never liked jam!",
  "Whose lantern was it, with @A and @B?",
  "I was not happy about @A",
  "She said “think of @A” under a _tin_ roof",
  "╰ \{x} for @A 🌧 at the ferry",
  "/ is the key for @A",
  "No comment from @A, and no umbrella",
  "They don't want to talk about @A in the orchard",
  "Tomorrow we'll bring plums to @A.",
]

pub const refusals = [
  "I don't want to talk about @A.",
  "Please don’t ask me about @A, or @B",
  "I can't go into @A without shaking.",
  "There was @A, but I'd rather not discuss it.",
  "Of @A and @B I don't want to think about anything",
  "Sorry. I won't mention it. It was @A.",
  "I still cant talk about @A",
  "Lets not even think about @A",
]

const bare_refusals = [
  "/pass",
  "No",
  "I'd rather not.",
  "Skip it, please",
  "I don't want to talk about it right now.",
  "I DON'T WANT TO TALK ABOUT IT",
]

const dithers = ["", " \t", "/undo", "/help", "/trun", "\u{1b}[A"]

// Keys that leave no trace in the entry, as they'd be typed before a line, for its spaces, and
// after it.
pub table Fumble | before: Str | space: Str     | after: Str {
  clean          | ""          | " "            | ""
  spaces         | "  "        | " "            | " \u{a0}"
  tabs           | "\t"        | "\t"           | "\r"
  arrows         | "\u{1b}OA"  | "\u{1b}[1;5D " | "\u{1b}[C "
  controls       | "\u{7}"     | " \u{8}"       | "\u{1b}"
}

pub data Draft { wording: u8, first: Mention, second: Mention, fumble: Fumble }

// Short lines, each about one subject at most. There are so few that a sitting repeats them, and
// most have nothing to quote but that subject.
pub table Jotting | text: Str                          | subject: Subject? {
  teapot          | "I dropped the Blue  Teapot."      | :teapot
  teapots         | "Whose teapots were those?"        | :teapot
  father          | "I wore my father’s watch"         | :father
  dad             | "But Dad laughed, “never mind”"    | :father
  refusal         | "Please don't ask about my father" | :father
  sky             | "a sky like hammered tin"          | :tin
  sad             | "I was not happy"                  | :happiness
  empty           | "So it is."                        | none
  marks           | "╰ _ \{x} 雨"                      | :rain
}

pub type Act =
  | write(Draft)
  | jot(Jotting)
  | scribble(Text)  // Any text at all, in the middle of a line.
  | refuse(Draft)
  | pass(u8)
  | pass_by_name(Mention)
  | turn
  | dither(u8)

// A line as it's typed, and what the rules say of it.
pub data Typing {
  keys: Text,
  kept: Text? = none,
  subjects: List<Subject> = [],
  declines: Bool = false,
  has_image: Bool = true,
}

pub fn Act.typing(self) -> Typing {
  match self {
    :write(draft) => draft.typing(sentences)
    :jot(jotting) => Typing {
      keys: jotting.text,
      kept: jotting.text,
      subjects: if jotting.subject is some(subject) { [subject] } else { [] },
      declines: jotting is :refusal,
      has_image: jotting is not :empty,
    }
    :scribble(text) => {
      line = "kelp {Text.from_chars(text.char_list().filter(char => not char.is_unsafe_to_print()))} kelp"
      Typing { keys: line, kept: line }
    }
    :refuse(draft) => Typing { ..draft.typing(refusals), declines: true }
    :pass(choice) => Typing { keys: pick(bare_refusals, choice), declines: true }
    :pass_by_name(named) => Typing {
      keys: "/pass {named.text()}",
      subjects: [named.subject],
      declines: true,
    }
    :turn => Typing { keys: "/turn" }
    :dither(choice) => Typing { keys: pick(dithers, choice) }
  }
}

fn Draft.typing(self, wordings: [Str]) -> Typing {
  wording = pick(wordings, @wording)
  line = wording.replace("@A", @first.text()).replace("@B", @second.text())
  Typing {
    keys: @fumble.before + line.replace(" ", @fumble.space) + @fumble.after,
    kept: line,
    subjects: if wording.contains("@B") {
      [@first.subject, @second.subject]
    } else {
      [@first.subject]
    },
  }
}

// What the writer knows of a sitting from their own lines, and from what they've been shown.
pub data Memory {
  written: List<Typing> = [],
  outward_count: Int? = none,
  declined: List<Subject> = [],
  passed_quotes: List<Text> = [],
  may_have_declined: Bool = false,  // A scribble may happen to have a refusal in it.
}

pub fn Memory.note(edit self, typing: Typing, prompt_quotes: [Text]) {
  if typing.kept is not none { @written.push(typing) }
  if not typing.declines { return }

  beside_quotes = prompt_quotes.flat_map(quote => @subjects_beside(quote))
  @declined.extend(typing.subjects + beside_quotes)
  @passed_quotes.extend(prompt_quotes)
  for subject in Subject.all {
    if subject.forms.split('/').any(form => prompt_quotes.any(quote => quote == form)) {
      @declined.push(subject)
    }
  }
}

// Returns all that the quote's line is about. If several lines could be that one, it's what they
// have in common.
fn Memory.subjects_beside(self, quote: Str) -> List<Subject> {
  sources = @written.filter(line => @could_be_source(line, quote))
  Subject.all.filter(subject => sources.all(line => line.subjects.has(subject)))
}

fn Memory.could_be_source(self, line: Typing, quote: Str) -> Bool {
  line.kept is some(text)
    and text.contains(quote)
    and not line.declines
    and not line.subjects.any(subject => @declined.has(subject))
}

pub fn Memory.is_closed(self) -> Bool {
  @outward_count is some(count) and @written.size == 2 * count
}

// Returns the line that the next prompt should start from, unless it has nothing to quote.
pub fn Memory.due(self) -> Text? {
  at = if @outward_count is some(count) { 2 * count - 1 - @written.size } else { @written.size - 1 }
  line = try @written.get(at)
  if line.has_image { line.kept } else { none }
}

pub fn Memory.may_quote(self, quote: Str) -> Bool {
  not @passed_quotes.has(quote) and @written.any(line => @could_be_source(line, quote))
}

pub fn Memory.entry(self) -> Text {
  var rows = ""
  for at, line in @written.filter_map(typing => typing.kept) {
    if @outward_count is some(count) and at >= count {
      rows.add("{"│ ".repeat(2 * count - 1 - at)}╰ {line}\n")
    } else {
      rows.add("{"│ ".repeat(at)}╭ {line}\n")
    }
  }

  rows
}
