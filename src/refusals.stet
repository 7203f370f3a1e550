// Recognizes a writer declining in their own words, as in "I'd rather not talk about my father".
import ./bare { Phrases }
import ./clauses {
  Clause, adds_nothing, has_opening_wording, has_whole_line_wording, is_statement, may_be_literal,
  own_words, says_more,
}
import ./fillers
import ./grammar { set_of }
import ./leads
import ./names
import ./refusal_wordings
import ./words { Word }

pub type Refusal =
  | bare  // The line names nothing of its own, as in "I don't want to talk about it".
  | telling(subject: Text)  // The line says more, and this is all that it names.

// These are seldom a person or a thing. To decline them would silence lines about anything at all.
const everyday_verbs = set_of("""
  came come comes coming go goes went get gets got give gave make made take took say says said tell
  told asked sat stood put keep keeps kept found rang heard brought bought happened want wanted feel
  felt think know knew
  """)

pub fn find(line: Str) -> Refusal? {
  // The harm to rule out: losing a sentence that says something. A line is only bare if it has a
  // word that refuses, no word but those in bare.stet, and no digit, sign or emoji.
  claim if result is some(:bare) {
    plain = words_of(line).map(word => word.plain)
    bare.refuse(plain) and bare.are_empty(plain)
  }

  claim if result is some(:bare) {
    every char in line.char_list() { bare.is_plain(char) }
  }

  written = words_of(line)
  as_written = find_among(written, line)
  if as_written is some(:bare) { return :bare }

  unstressed = without_stress(written)
  if unstressed.size == written.size { return as_written }
  match try find_among(unstressed, line) {
    :bare => :telling("")
    :telling(subject) => :telling(subject)
  }
}

// Looks for a refusal in these words of the line, as if it had no others.
fn find_among(heard: [Word], line: Str) -> Refusal? {
  claim if result is some(:bare) {
    plain = heard.map(word => word.plain)
    bare.refuse(plain) and bare.are_empty(plain)
  }

  claim if result is some(:bare) {
    every char in line.char_list() { bare.is_plain(char) }
  }

  split = clauses_of(heard)
  found = find_in_clauses(split, heard, line)
  if found is not some(:bare) { return found }

  // A pause makes "I just... don't go there" look like a request, so it has to be bare without one.
  // If that hides the refusal, as in "I, for now, don't go there", it's still a pass.
  unpaused = without_pauses(split)
  find_in_clauses(unpaused, heard, line)
    else if unpaused.any(is_statement) { none } else { Refusal.telling("") }
}

// `split` is the words that were heard, in clauses.
fn find_in_clauses(split: [Clause], heard: [Word], line: Str) -> Refusal? {
  claim if result is some(:bare) {
    (any clause in split { bare.refuse(clause) })
      and (every clause in split { bare.are_empty(clause) })
      and every char in line.char_list() { bare.is_plain(char) }
  }

  first = if is_whole_line_refusal(split) {
    split.size
  } else {
    try split.find_where(has_opening_wording)
  }

  named = disguised_names(heard, line)
  if not split.any(says_more)
      and line.char_list().all(bare.is_plain)
      and (names.is_shouted(line) or not refuses_any(split, named)) {
    return if split.any(may_be_literal) { :telling("") } else { :bare }
  }

  :telling(subject_of(split, first, named, mere_verbs(line)))
}

// Returns every person and thing in a line that's been passed, as if a refusal had followed it.
// Nearly any line of a journal could say "today", so that isn't one of them.
pub fn named_in(line: Str) -> Text {
  written = words_of(line)
  split = clauses_of(written)
  idle = mere_verbs(line).union(set_of("today today's todays"))
  subject_of(split, split.size, disguised_names(written, line), idle)
}

// `first` is the position of the first clause that refuses. Before it, `idle` words name nothing.
fn subject_of(split: [Clause], first: Size, named: [Text], idle: Set<Text>) -> Text {
  // There's no knowing what "it" means, so the subject is all that the line names. This doesn't go
  // by grammar.roles, which can take "Emily" for an adverb, or "drinking" for a verb.
  before = split[..first].filter(says_more)
    .map(clause => own_words(clause).filter(word => not idle.has(word)).join(" "))
  (before + split[first..].map(clause => own_words(clause).join(" ")) + named.list()).join(", ")
}

// Returns the names that would pass for small words in lower case, as "IT" would.
fn disguised_names(heard: [Word], line: Str) -> List<Text> {
  // In "want to EVER talk about", the stress stands just where a name would.
  unheard = fillers.stress.filter(plain => not heard.any(word => word.plain.starts_with(plain)))
  shouted = unheard.map(plain => plain.upper_ascii())
  spaced = with_dashes_spaced(line)
  names.in_line(spaced, split_at_refusals(spaced)).filter(name => not shouted.has(name))
}

// Returns the everyday verbs, less any that this line has for a name or a noun, as in "I met Said",
// "SAT" and "the felt".
fn mere_verbs(line: Str) -> Set<Text> {
  split = words.split(line)
  var nouns = Set.of(names.in_capitals(line, split))
  for at, word in split {
    if grammar.is_name(word) or names.follows_article(split, at) { nouns.add(word.plain) }
  }

  everyday_verbs.difference(nouns)
}

// Tests for a refusal that has one of these names for its subject.
fn refuses_any(line: [Clause], named: [Text]) -> Bool {
  plain = Set.of(named.map(name => name.lower_ascii()))
  not plain.is_empty()
    and line.any(
      clause => has_opening_wording(clause) and own_words(clause).any(word => plain.has(word))
    )
}

fn words_of(line: Str) -> List<Word> { split_at_refusals(with_dashes_spaced(line.lower_ascii())) }

fn is_whole_line_refusal(clauses: [Clause]) -> Bool {
  claim if result {
    any clause in clauses { bare.refuse(clause) }
  }

  if leads.is_polite_no(clauses) { return true }
  last = clauses.find_last_where(has_whole_line_wording) else return false
  clauses[..last].all(clause => leads.is_all_lead(clause) or adds_nothing(clause))
    and clauses[last..].all(adds_nothing)
}

// Splits a line into words. Nothing shows whether the stop in "MS." or "Dr." also ends a sentence,
// so it's taken to wherever a refusal follows.
fn split_at_refusals(line: Str) -> List<Word> {
  var split = words.split(line)
  if not split.any(word => words.is_abbreviation(word.plain)) { return split }

  for (first, _) in wording_spans(split) {
    var start = first
    while split[start].is_joined
        and (leads_up(split[start - 1].plain) or fillers.own_clause.has(split[start - 1].plain)) {
      start -= 1
    }

    if split[start].is_joined and line[split[start - 1].end..split[start].start].contains(".") {
      split[start].is_joined = false
    }
  }

  split
}

// Drops the words of stress that are inside a wording, or among the fillers that lead up to one.
fn without_stress(split: [Word]) -> List<Word> {
  if not split.any(word => fillers.stress.has(word.plain)) { return split }

  var kept = List<Word>(), done: Size = 0
  for (first, last) in wording_spans(split) {
    var start = first
    while start > done and leads_up(split[start - 1].plain) { start -= 1 }

    // A mark before a dropped word passes to the next, unless it's the one in "don't ever, ever".
    var is_joined = true
    for at in done..last + 1 {
      word = split[at]
      is_dropped = at >= start and fillers.stress.has(word.plain)
      is_repeat = is_dropped and at > first and word.plain == split[at - 1].plain
      is_joined = is_joined and (word.is_joined or is_repeat)
      if not is_dropped {
        kept.push(Word { ..word, is_joined })
        is_joined = true
      }
    }

    done = last + 1
  }

  kept + split[done..].list()
}

fn leads_up(plain: Str) -> Bool {
  fillers.before_wording.has(plain) or fillers.stress.has(plain)
}

// Returns the positions of each wording's first and last words, whatever stress is between them.
fn wording_spans(split: [Word]) -> List<(Size, Size)> {
  var positions = List<Size>()
  for at, word in split {
    if not fillers.stress.has(word.plain) and not fillers.inside_wording.has(word.plain) {
      positions.push(at)
    }
  }

  said = positions.map(at => split[at].plain)
  var spans = List<(Size, Size)>(), next: Size = 0
  while next < said.size {
    if refusal_wordings.opening.size_at_start(said[next..]) is some(size) {
      spans.push((positions[next], positions[next + size - 1]))
      next += size
    } else {
      next += 1
    }
  }

  spans
}

// Splits a line at its punctuation, and where a new thought starts, as at "but", "and I" or a plain
// refusal.
fn clauses_of(split: [Word]) -> List<Clause> {
  // No word is lost, and none is added.
  claim result.flat_map(clause => clause) == split.map(word => word.plain)

  var found = List<Clause>()
  for at, word in split {
    invariant found.flat_map(clause => clause) == split[..at].map(done => done.plain)

    if not word.is_joined or starts_thought(split, at) { found.push([]) }
    found[found.size - 1].push(word.plain)
  }

  found
}

// Joins a clause that breaks off after "I" to those that follow, as far as the one that refuses.
fn without_pauses(split: [Clause]) -> List<Clause> {
  var joined = List<Clause>(), awaits_verb = false
  for clause in split {
    if awaits_verb { joined[joined.size - 1].extend(clause) } else { joined.push(clause) }
    if has_opening_wording(clause) or has_whole_line_wording(clause) {
      awaits_verb = false
    } else if leads.speaker(clause) is some("i") {
      awaits_verb = true
    }
  }

  joined
}

// The word at `at` follows on from another.
fn starts_thought(split: [Word], at: Size) -> Bool {
  word = split[at].plain[..]
  previous = split[at - 1]
  precedes_i = split.get(at + 1) is some(next) and ["i", "i'd", "i'm"].has(next.plain)
  ["but", "because"].has(word)
    or (["and", "so"].has(word) and precedes_i)
    or (fillers.own_clause.has(previous.plain) and not previous.is_joined)
    or (word == "i" and starts_with_any(split[at..], refusal_wordings.anywhere))
    or (fillers.before_clause.has(previous.plain)
      and is_own_voice(split[at..])
      and starts_with_any(split[at..], refusal_wordings.opening))
}

// "Can we not" is the writer's, but the "can not" in "she tries and can not" is someone else's.
fn is_own_voice(rest: [Word]) -> Bool {
  fillers.own_voice.has(rest[0].plain)
    or rest.first_items(2).map(word => word.plain) == ["can", "we"]
}

// A hyphen that's typed for a dash would join a refusal to the word beside it.
fn with_dashes_spaced(line: Str) -> Text {
  var spaced = line.replace(" about-", " about - ")
  for start in ["i ", "I ", "i'", "I'", "i’", "I’"] {
    spaced = spaced.replace("-{start}", " - {start}")
  }

  spaced
}

// How many words are searched for a refusal, which leaves room for a few such as "really".
const refusal_reach = 12

fn starts_with_any(rest: [Word], wordings: Phrases) -> Bool {
  said = leads.without_lead(rest.first_items(refusal_reach).map(word => word.plain))
  wordings.size_at_start(said) is not none
}
