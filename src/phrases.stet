// Finds the phrases of a line that could be asked about, and picks the most distinctive.
import ./gaps { Gap }
import ./grammar { Role }
import ./terms { Term }
import ./vocabulary { Kind }
import ./words { Word }

pub data Phrase {
  start: Size,  // Where the phrase is in its line, in bytes.
  end: Size,
  kind: Kind,
  score: Int,
  position: Size,  // Its start, less any denial that it took in from across a sign or a list.
}

// The most nouns and adjectives in a row that are quoted. A longer run is cut from the front.
const longest_run = 4

// How many words back a "not" is taken to reach.
const negation_reach = 4

// Returns the words of a text that could name a subject, which leaves out "the" and its like.
fn meaningful_words(text: Str) -> List<Text> {
  split = words.split(text)
  var meaningful = List<Text>()
  for at, role in grammar.roles(split) {
    plain = split[at].plain[..]
    if grammar.is_meaningful(plain, role) { meaningful.push(plain) }
  }

  meaningful
}

pub fn words_in(text: Str) -> Set<Text> { Set.of(meaningful_words(text)) }

pub fn stems_in(text: Str) -> List<Text> {
  meaningful_words(text).flat_map(plain => words.stems(plain))
}

// Returns the best phrase of a line. Words whose stems are `familiar` count for little, so that the
// guide follows what's new. Of two equal phrases, the later wins, as a sentence leans on its end.
pub fn most_distinctive(line: Str, familiar: Set<Text>) -> Phrase? {
  candidates(line, familiar).max_by(phrase => (phrase.score, phrase.position))
}

type Sentence { words: List<Word>, roles: List<Role>, terms: List<Term>, gaps: List<Gap> }

fn candidates(line: Str, familiar: Set<Text>) -> List<Phrase> {
  split = words.split(line)
  roles = grammar.roles(split)
  around = terms.around(line, split)
  sentence = Sentence {
    gaps: gaps.before_each(line, split, roles, around),
    roles,
    terms: around,
    words: split,
  }

  var found = List<Phrase>()
  for at, role in sentence.roles {
    if role is :verb {
      found.push(sentence.action(at))
    } else if role is :naming and not sentence.continues_with(at + 1, :naming) {
      found.push(sentence.image(at, familiar))
    }
  }

  // Reaching back to a "not" can take in a bracket or a quotation mark, which wouldn't be closed.
  found.filter(
    phrase => not paired_marks.any(mark => line[phrase.start..phrase.end].contains(mark))
  )
}

const paired_marks = ["\"", "“", "”", " '", " ‘", "(", ")", "[", "]", "*", "_"]

// Tests whether the word at `at` has this role, and follows on from the one before.
fn Sentence.continues_with(self, at: Int, role: Role) -> Bool {
  at < @words.size and @words[at].is_joined and @roles[at] == role
}

fn Sentence.follows(self, at: Int, role: Role) -> Bool {
  @words[at].is_joined and @roles[at - 1] == role
}

// Returns where the run of nouns and adjectives that ends at `last` begins, with its determiner.
fn Sentence.run_start(self, last: Int) -> Int {
  var first = last
  while last - first + 1 < longest_run and @follows(first, :naming) { first -= 1 }
  is_counted = @words[first].is_joined and ["one", "this"].has(@words[first - 1].plain)
  if is_counted or @follows(first, :determiner) { first - 1 } else { first }
}

// Returns the phrase that ends with the noun at `last`, such as "the smell of wet wool".
fn Sentence.image(self, last: Int, familiar: Set<Text>) -> Phrase {
  var first = @run_start(last), head = last
  if @follows(first, :preposition)
      and @words[first - 1].plain == "of"
      and @follows(first - 1, :naming) {
    head = first - 2
    first = @run_start(head)
  }

  var score = if @roles[first] is :determiner { 2 } else { 1 }
  for at in first..=last {
    word = @words[at]
    if @roles[at] is :naming and not words.stems(word.plain).all(stem => familiar.has(stem)) {
      score += vocabulary.rarity(word.plain) + if grammar.is_name(word) { 1 } else { 0 }
    }
  }

  kind = vocabulary.kind_of(@words[head].plain)
    else if grammar.is_name(@words[head]) { Kind.name } else { Kind.thing }
  if kind is :thing | :feeling and @statement_start(first) is some(start) {
    return @phrase(start, last, if kind is :feeling { kind } else { :action }, score)
  }

  @phrase(first, last, kind, score)
}

// A bare description isn't a thing to be asked about. If one begins at `first`, this returns the
// start of its statement, so that "stressful" is quoted as "work was stressful".
fn Sentence.statement_start(self, first: Int) -> Int? {
  if @roles[first] is not :naming { return none }
  var at = first
  while @follows(at, :adverb) { at -= 1 }
  if not @words[at].is_joined or not grammar.is_link(@words[at - 1].plain) { return none }

  link = at - 1
  if @follows(link, :naming) { @run_start(link - 1) } else { @with_subject(link) }
}

fn Sentence.with_subject(self, verb: Int) -> Int {
  follows_it = @words[verb].is_joined and ["it", "there"].has(@words[verb - 1].plain)
  if follows_it or @follows(verb, :subject) { verb - 1 } else { verb }
}

// Returns a verb with its subject, such as "I cried". It's chosen when a line has little else.
fn Sentence.action(self, verb: Int) -> Phrase {
  var first = verb
  for role in [Role.adverb, Role.modal] {
    if @follows(first, role) { first -= 1 }
  }

  plain = @words[verb].plain[..]
  score = if plain.size >= 5 and not grammar.is_link(plain) { 2 } else { 0 }
  @phrase(@with_subject(first), verb, :action, score)
}

fn Sentence.phrase(self, first: Int, last: Int, kind: Kind, score: Int) -> Phrase {
  // To quote "happy" from "I was not happy" would be exact, and untrue.
  term_start = @terms.partition_point(term => term.start < @terms[first].start)
  negation = @negation_before(first) else @negation_before(term_start)
  start = @terms[negation else first].start
  has_crossed = negation is some(at)
    and @runs_on(at, first)
    and not @words[at + 1..first + 1].all(word => word.is_joined)
  Phrase {
    start,
    end: @terms[last].end,
    kind: if negation is none or kind is :feeling { kind } else { :action },
    score,
    position: if has_crossed { @terms[first].start } else { start },
  }
}

fn Sentence.negation_before(self, first: Int) -> Int? {
  var nor: Int? = none
  for at in reverse max(first - negation_reach, 0)..first {
    plain = @words[at].plain[..]
    if @gaps[at + 1] is :stop or ["and", "but", "because"].has(plain) { break }
    if not grammar.is_negative(plain) { continue }

    // After the commas of a list, "nor" only carries on the denial that began it.
    if nor is not none and not @gaps[at + 1..first + 1].has(:list_comma) { break }
    if not @denies(at, first) { break }
    if plain != "nor" { return at }
    nor = at
  }

  nor
}

// Tests for nothing between a denial and a word but signs, and the commas of a list that it begins.
fn Sentence.runs_on(self, negation: Int, first: Int) -> Bool {
  @gaps[negation + 1] is :open
    and @gaps[negation + 2..first + 1].all(gap => gap is :open | :list_comma)
}

// A "not" reaches past other marks too, as in "not, in truth, happy", unless it has already found
// something to deny, as in "not warm, the heron".
fn Sentence.denies(self, negation: Int, first: Int) -> Bool {
  if @runs_on(negation, first) { return true }

  // What's joined to the phrase by a sign is a part of it, as in "not really, 100% happy".
  var start = first
  while not @words[start].is_joined and @gaps[start] is :open { start -= 1 }

  plain = @words[negation].plain[..]
  is_spent = @words[negation + 1].is_joined
    and @roles[negation + 1..start].any(role => role is :naming | :verb)
  (plain is "not" | "never" or plain.ends_with("n't")) and not is_spent
}
