// The wordings in which a writer can refuse, which are the three rows of README.md's table.
import ./bare { Phrases, Refusals }
import ./fillers

// After "I", these are refusals wherever they stand.
pub const anywhere: Refusals = Phrases.of(anywhere_texts)

// A clause that opens with one of these is a refusal.
pub const opening: Refusals = Phrases.of(opening_texts)

// These are refusals only when they're all that the line says.
pub const whole_line: Refusals = Phrases.of(
  whole_line_texts + combinations(whole_line_texts, fillers.listed_for(:after_whole_line))
)

// After "I", these may be about a real place or a book, and the words can't settle which.
pub const literal = Phrases.of(literal_texts)

// These only serve to refuse, so they name nothing, wherever they stand.
pub const stock_phrases = Phrases.of(opening_texts + fillers.listed_for(:never_named))

const anywhere_texts: List<Text> = in_each_spelling(
  combinations(
    ["don't", "do not"],
    ["want to talk about", "want to think about", "feel like talking about"],
  )
)

const opening_texts: List<Text> = anywhere_texts
  + in_each_spelling(combinations(unwilling, discussing))
  + in_each_spelling(combinations(unwilling_to_think, ["think about"]))

const unwilling = [
  "don't want to", "do not want to", "don't wanna", "rather not", "prefer not to", "not ready to",
  "not going to", "can't", "cannot", "won't", "let's not", "can we not", "don't", "do not", "stop",
]

// After the others, as in "I can't think about anything else", thinking isn't being refused.
const unwilling_to_think = ["rather not", "prefer not to", "not ready to", "let's not"]

pub const discussing = [
  "talk about",
  "talking about",
  "write about",
  "speak about",
  "speak of",
  "discuss",
  "go into",
  "get into",
  "go there",
  "answer that question",
  "answer this question",
  "answer that",
  "answer this",
  "ask about",
  "ask me about",
  "asking about",
  "asking me about",
  "mention",
  "bring up",
]

const whole_line_texts: List<Text> = [
  "pass",
  "skip",
  "skip it",
  "skip that",
  "skip this",
  "nope",
  "not that",
  "not now",
  "not right now",
  "not today",
  "no comment",
  "leave it",
  "leave that",
  "rather not",
  "rather not say",
  "rather not answer",
  "prefer not to",
  "prefer not to say",
  "don't want to",
  "don't want to say",
  "don't want to answer",
  "change the subject",
  "ask me something else",
]

const literal_texts: List<Text> =
  in_each_spelling(combinations(["can't", "cannot", "won't"], ["go there", "go into", "get into"]))

fn combinations(starts: [Str], ends: [Str]) -> List<Text> {
  starts.flat_map(start => ends.map(end => "{start} {end}"))
}

fn in_each_spelling(wordings: [Text]) -> List<Text> {
  wordings.list()
    + wordings.map(wording => wording.replace("'", ""))
    + wordings.map(wording => wording.replace("cannot", "can not"))
}
