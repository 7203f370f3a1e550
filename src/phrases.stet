// Finds the phrases of a line that could be asked about, and picks the most distinctive.
import ./denials
import ./grammar { Role }
import ./terms { Term }
import ./vocabulary { Kind }
import ./words { Word }

pub data Phrase {
  start: Size,  // Where the phrase is in its line, in bytes.
  end: Size,
  kind: Kind,
  score: Int,
  lateness: Size,  // How far along the line it counts as being, to settle a tie in score.
}

// The most nouns and adjectives in a row that are quoted. A longer run is cut from the front.
const longest_run = 4

// Returns the words of a text that could name a subject, which leaves out "the" and its like.
fn meaningful_words(text: Str) -> List<Text> {
  split = words.split(text)
  var meaningful = List<Text>()
  for at, role in grammar.roles(split) {
    plain = split[at].plain[..]
    if grammar.is_meaningful(plain, role) { meaningful.push(plain) }
  }

  meaningful
}

pub fn words_in(text: Str) -> Set<Text> { Set.of(meaningful_words(text)) }

pub fn stems_in(text: Str) -> List<Text> {
  meaningful_words(text).flat_map(plain => words.stems(plain))
}

// Returns the best phrase of a line. Words whose stems are `familiar` count for little, so that the
// guide follows what's new. Of two equal phrases, the later wins, as a sentence leans on its end.
pub fn most_distinctive(line: Str, familiar: Set<Text>) -> Phrase? {
  candidates(line, familiar).max_by(phrase => (phrase.score, phrase.lateness))
}

type Sentence { words: [Word], roles: [Role], terms: [Term], denials: denials.Finder }

fn candidates(line: Str, familiar: Set<Text>) -> List<Phrase> {
  split = words.split(line)
  roles = grammar.roles(split)
  around = terms.around(line, split)
  sentence = Sentence {
    words: split,
    roles,
    terms: around,
    denials: denials.Finder.new(line, split, roles, around),
  }

  var found = List<Phrase>()
  for at, role in sentence.roles {
    if role is :verb {
      found.push(sentence.action(at))
    } else if role is :naming and not sentence.continues_with(at + 1, :naming) {
      found.push(sentence.image(at, familiar))
    }
  }

  // Reaching back to a denial can take in a bracket or a quotation mark, which wouldn't be closed.
  found.filter(
    phrase => not paired_marks.any(mark => line[phrase.start..phrase.end].contains(mark))
  )
}

const paired_marks = ["\"", "“", "”", " '", " ‘", "(", ")", "[", "]", "*", "_"]

// Tests whether the word at `at` has this role, and follows on from the one before.
fn Sentence.continues_with(self, at: Int, role: Role) -> Bool {
  at < @words.size and @words[at].is_joined and @roles[at] == role
}

fn Sentence.follows(self, at: Int, role: Role) -> Bool {
  @words[at].is_joined and @roles[at - 1] == role
}

// Returns where the run of nouns and adjectives that ends at `last` begins, with its determiner.
fn Sentence.run_start(self, last: Int) -> Int {
  var first = last
  while last - first + 1 < longest_run and @follows(first, :naming) { first -= 1 }
  is_counted = @words[first].is_joined and ["one", "this"].has(@words[first - 1].plain)
  if is_counted or @follows(first, :determiner) { first - 1 } else { first }
}

// Returns the phrase that ends with the noun at `last`, such as "the smell of wet wool".
fn Sentence.image(self, last: Int, familiar: Set<Text>) -> Phrase {
  var first = @run_start(last), head = last
  if @follows(first, :preposition)
      and @words[first - 1].plain == "of"
      and @follows(first - 1, :naming) {
    head = first - 2
    first = @run_start(head)
  }

  var score = if @roles[first] is :determiner { 2 } else { 1 }
  for at in first..=last {
    word = @words[at]
    if @roles[at] is :naming and not words.stems(word.plain).all(stem => familiar.has(stem)) {
      score += vocabulary.rarity(word.plain) + if grammar.is_name(word) { 1 } else { 0 }
    }
  }

  kind = vocabulary.kind_of(@words[head].plain)
    else if grammar.is_name(@words[head]) { Kind.name } else { Kind.thing }
  if kind is :thing | :feeling and @statement_start(first) is some(start) {
    return @phrase(start, last, if kind is :feeling { kind } else { :action }, score)
  }

  @phrase(first, last, kind, score)
}

// A bare description isn't a thing to be asked about. If one begins at `first`, this returns the
// start of its statement, so that "stressful" is quoted as "work was stressful".
fn Sentence.statement_start(self, first: Int) -> Int? {
  if @roles[first] is not :naming { return none }
  var at = first
  while @follows(at, :adverb) { at -= 1 }
  if not @words[at].is_joined or not grammar.is_link(@words[at - 1].plain) { return none }

  link = at - 1
  if @follows(link, :naming) { @run_start(link - 1) } else { @with_subject(link) }
}

fn Sentence.with_subject(self, verb: Int) -> Int {
  follows_it = @words[verb].is_joined and ["it", "there"].has(@words[verb - 1].plain)
  if follows_it or @follows(verb, :subject) { verb - 1 } else { verb }
}

// Returns a verb with its subject, such as "I cried". It's chosen when a line has little else.
fn Sentence.action(self, verb: Int) -> Phrase {
  var first = verb
  for role in [Role.adverb, Role.modal] {
    if @follows(first, role) { first -= 1 }
  }

  plain = @words[verb].plain[..]
  score = if plain.size >= 5 and not grammar.is_link(plain) { 2 } else { 0 }
  @phrase(@with_subject(first), verb, :action, score)
}

// Returns the phrase of these words, with the whole of their terms and any denial that reaches
// them.
fn Sentence.phrase(self, first: Int, last: Int, kind: Kind, score: Int) -> Phrase {
  (start, end) = (@terms[first].start, @terms[last].end)
  denial = @denials.denial_of(first) else return Phrase { start, end, kind, score, lateness: start }

  denied_start = @terms[denial.at].start
  Phrase {
    start: denied_start,
    end,
    kind: if kind is :feeling { kind } else { :action },
    score,

    // Both phrases of "never ferns, or gulls" start at the denial. If they were equally late, the
    // first would win, and the quote would stop partway through the list. So one that reaches back
    // across a sign or a list is as late as its own words.
    lateness: if denial.crosses_sign_or_list { start } else { denied_start },
  }
}
