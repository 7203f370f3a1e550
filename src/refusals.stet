// Recognizes a writer declining in their own words, as in "I'd rather not talk about my father".
import ./grammar { set_of }
import ./words

pub data Refusal {
  subject: Text,        // What it names, which may be nothing.
  is_whole_line: Bool,  // The line says nothing else.
}

// Words that can lead up to a refusal, or stand beside one, without adding to it.
const fillers = set_of("""
  i i'd id i'm im am would really just honestly actually please sorry thanks no oh and but so today
  """)

const unwilling = [
  "don't want to", "dont want to", "do not want to", "don't wanna", "rather not", "prefer not to",
  "not ready to", "not going to", "can't", "cannot", "won't", "let's not", "can we not", "don't",
  "do not", "stop",
]

const discussing = [
  "talk about", "talking about", "write about", "speak about", "speak of", "discuss", "go into",
  "get into", "go there", "answer that", "answer this", "ask about", "ask me about", "asking about",
  "asking me about", "mention", "bring up",
]

// These are refusals only when they're all that the line says.
const short_refusals = [
  "pass",
  "skip",
  "skip it",
  "skip that",
  "skip this",
  "nope",
  "not that",
  "not now",
  "not today",
  "no comment",
  "leave it",
  "leave that",
  "rather not",
  "rather not say",
  "rather not answer",
  "prefer not to",
  "prefer not to say",
  "don't want to",
  "don't want to say",
  "don't want to answer",
  "don't want to think about it",
  "change the subject",
  "ask me something else",
]

pub fn find(line: Str) -> Refusal? {
  said =
    clauses(line).map(clause => without_fillers(clause)).filter(clause => not clause.is_empty())
  if said.is_empty() {
    is_no = words.split(line).any(word => word.plain == "no")
    return if is_no { Refusal { subject: "", is_whole_line: true } } else { none }
  }

  if said.all(clause => short_refusals.has(clause)) {
    return Refusal { subject: "", is_whole_line: true }
  }

  // The subject runs to the end of the line, since it may be a list.
  first = try said.find_where(clause => subject_of(clause) is not none)
  subject = said[first..].map(clause => "{subject_of(clause) else clause}").join(", ")
  is_whole_line = said.all(clause => subject_of(clause) is not none or short_refusals.has(clause))
  Refusal { subject, is_whole_line }
}

// Splits a line at its punctuation, and where a new thought starts, as at "but" or "and I".
fn clauses(line: Str) -> List<List<Text>> {
  split = words.split(line)
  var found = List<List<Text>>()
  for at, word in split {
    precedes_i = split.get(at + 1) is some(next) and ["i", "i'd", "i'm"].has(next.plain)
    is_new_thought =
      ["but", "because"].has(word.plain) or (["and", "so"].has(word.plain) and precedes_i)
    if not word.is_joined or is_new_thought { found.push([]) }
    found[found.size - 1].push(word.plain)
  }

  found
}

fn without_fillers(clause: [Text]) -> Text {
  if clause == ["no", "comment"] { return "no comment" }
  start = clause.find_where(word => not fillers.has(word)) else return ""
  clause[start..].filter(word => word != "really" and word != "please").join(" ")
}

// If the clause is a refusal, returns what follows its "talk about".
fn subject_of(clause: Str) -> Str? {
  for start in unwilling {
    rest = after_words(clause, start) else continue
    for verb in discussing {
      if after_words(rest, verb) is some(subject) { return subject }
    }
  }

  none
}

fn after_words(text: Str, prefix: Str) -> Str? {
  rest = try text.strip_prefix(prefix)
  if rest.is_empty() { rest } else { rest.strip_prefix(" ") }
}
