// Finds subjects in the writer's words. It finds what a line names, turns that into the stems that
// declined.stet keeps, and finds the stems that a later line mentions. Each step errs toward
// silence.
import ./clauses { Clause, own_words, says_more }
import ./fillers
import ./grammar { set_of }
import ./names
import ./readings { Reading }
import ./vocabulary
import ./words { Word }

// Returns all that a line with a refusal names. `first` is the position of the first clause that
// refuses, and `disguised` is the reading's disguised names.
pub fn named_by_refusal(reading: Reading, first: Size, disguised: [Text]) -> Text {
  subject_of(reading.clauses, first, disguised, mere_verbs(reading.line))
}

// Returns every person and thing in a line that's been passed, as if a refusal had followed it.
// Nearly any line of a journal could say "today", so that isn't one of them.
pub fn named_in(line: Str) -> Text {
  written = readings.as_written(line)
  idle = mere_verbs(line).union(set_of("today today's todays"))
  subject_of(written.clauses, written.clauses.size, disguised_names(written), idle)
}

// Before the clause at `first`, `idle` words name nothing.
fn subject_of(clauses: [Clause], first: Size, disguised: [Text], idle: Set<Text>) -> Text {
  // There's no knowing what "it" means, so the subject is all that the line names. This doesn't go
  // by grammar.roles, which can take "Emily" for an adverb, or "drinking" for a verb.
  before = clauses[..first].filter(says_more)
    .map(clause => own_words(clause).filter(word => not idle.has(word)).join(" "))
  (before + clauses[first..].map(clause => own_words(clause).join(" ")) + disguised.list()).join(
    ", "
  )
}

// Returns the names that would pass for small words in lower case, as "IT" would.
pub fn disguised_names(reading: Reading) -> List<Text> {
  // In "want to EVER talk about", the stress stands just where a name would.
  unheard =
    fillers.stress.filter(plain => not reading.words.any(word => word.plain.starts_with(plain)))
  shouted = unheard.map(plain => plain.upper_ascii())
  spaced = readings.with_dashes_spaced(reading.line)
  names.in_line(spaced, readings.split_at_refusals(spaced)).filter(name => not shouted.has(name))
}

// These are seldom a person or a thing. To decline them would silence lines about anything at all.
const everyday_verbs = set_of("""
  came come comes coming go goes went get gets got give gave make made take took say says said tell
  told asked sat stood put keep keeps kept found rang heard brought bought happened want wanted feel
  felt think know knew
  """)

// Returns the everyday verbs, less any that this line has for a name or a noun, as in "I met Said",
// "SAT" and "the felt".
fn mere_verbs(line: Str) -> Set<Text> {
  split = words.split(line)
  var nouns = Set.of(names.in_capitals(line, split))
  for at, word in split {
    if grammar.is_name(word) or names.follows_article(split, at) { nouns.add(word.plain) }
  }

  everyday_verbs.difference(nouns)
}

// Returns the words of a line that may stand for people: "boss", a noun with a capital, or "IT".
pub fn people_in(line: Str) -> List<Text> {
  split = words.split(line)
  var people = List<Text>()
  for at, role in grammar.roles(split) {
    word = split[at]
    is_person = vocabulary.may_be_person(word.plain)

    // This doesn't go by the role, since "Emily" and "Will" aren't nouns when they open a sentence.
    may_be_name = word.is_capitalized
      and not grammar.is_small(word.plain)
      and not grammar.is_known_verb(word.plain)
    if may_be_name or (role is :naming and (is_person or word.is_capitalized)) {
      people.push(word.plain)
    }
  }

  people + names.in_line(line, split) + names.in_capitals(line, split)
}

// Returns the stems to decline for a subject. A name that's spelled like a small word has its
// spellings for stems too, so that "An" is known at the start of a sentence.
pub fn stems_to_decline(subject: Str) -> List<Text> {
  split = words.split(subject)
  loose_stems(split) + names.in_subject(subject, split)
    .flat_map(name => words.stems(name.lower_ascii()) + [name, name.upper_ascii()])
}

const day_stems: List<Text> = grammar.days.flat_map(day => words.stems(day))

// Tests for what `stems_to_decline` returns for today, tonight, tomorrow or yesterday.
pub fn is_day_stem(stem: Str) -> Bool { day_stems.has(stem) or grammar.is_day(stem.lower_ascii()) }

// Returns the stems of all that a line might be about, to compare with those that were declined.
pub fn mentions_in(line: Str) -> List<Text> {
  split = words.split(line)
  loose_stems(split)
    + names.in_line(line, split).flat_map(name => words.stems(name.lower_ascii()))
    + names.lookalikes_in(line, split)
    + split.filter(word => grammar.is_day(word.plain)).flat_map(word => words.stems(word.plain))
}

// Unlike phrases.stems_in, this takes "back" for a noun in "my bad back", at the price of doing so
// in "I put the kettle back".
fn loose_stems(split: [Word]) -> List<Text> {
  roles = grammar.roles(split)
  var stems = List<Text>()
  for at, word in split {
    may_be_noun =
      word.is_joined and roles[at - 1] is :naming and grammar.is_sometimes_noun(word.plain)
    if may_be_noun or grammar.is_meaningful(word.plain, roles[at]) {
      stems.append(words.stems(word.plain))
    }
  }

  stems
}
