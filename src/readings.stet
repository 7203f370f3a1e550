// Splits a line into the words and clauses in which a refusal is looked for.
import ./bare { Phrases }
import ./clauses { Clause, has_opening_wording, has_whole_line_wording }
import ./fillers
import ./leads
import ./refusal_wordings
import ./words { Word }

// One way to read a line: the words that count, in lower case, and those words in clauses.
pub data Reading { line: Str, words: List<Word>, clauses: List<Clause> }

// Returns the line as it was written, with every word and every pause.
pub fn as_written(line: Str) -> Reading {
  claim result.line == line
  claim result.clauses.flat_map(clause => clause) == result.words.map(word => word.plain)

  split = split_at_refusals(with_dashes_spaced(line.lower_ascii()))
  Reading { line, clauses: clauses_of(split), words: split }
}

// Reads "I still can't discuss it" as "I can't discuss it". This is none if nothing would change.
pub fn Reading.without_stress(self) -> Reading? {
  if not @words.any(word => fillers.stress.has(word.plain)) { return none }
  split = drop_stress(@words)
  if split.size == @words.size { return none }
  Reading { line: @line, clauses: clauses_of(split), words: split }
}

// Reads "I... don't go there" as "I don't go there". This is none if nothing would change.
pub fn Reading.without_pauses(self) -> Reading? {
  joined = join_pauses(@clauses)
  if joined.size == @clauses.size { return none }
  Reading { line: @line, words: @words, clauses: joined }
}

// A hyphen that's typed for a dash would join a refusal to the word beside it.
pub fn with_dashes_spaced(line: Str) -> Text {
  var spaced = line.replace(" about-", " about - ")
  for start in ["i ", "I ", "i'", "I'", "i’", "I’"] {
    spaced = spaced.replace("-{start}", " - {start}")
  }

  spaced
}

// Splits a line into words. Nothing shows whether the stop in "MS." or "Dr." also ends a sentence,
// so it's taken to wherever a refusal follows.
pub fn split_at_refusals(line: Str) -> List<Word> {
  var split = words.split(line)
  if not split.any(word => words.is_abbreviation(word.plain)) { return split }

  for (first, _) in wording_spans(split) {
    var start = first
    while split[start].is_joined
        and (leads_up(split[start - 1].plain) or fillers.own_clause.has(split[start - 1].plain)) {
      start -= 1
    }

    if split[start].is_joined and line[split[start - 1].end..split[start].start].contains(".") {
      split[start].is_joined = false
    }
  }

  split
}

// Splits a line at its punctuation, and where a new thought starts, as at "but", "and I" or a
// wording that counts anywhere.
fn clauses_of(split: [Word]) -> List<Clause> {
  // No word is lost, and none is added.
  claim result.flat_map(clause => clause) == split.map(word => word.plain)

  var found = List<Clause>()
  for at, word in split {
    invariant found.flat_map(clause => clause) == split[..at].map(done => done.plain)

    if not word.is_joined or starts_thought(split, at) { found.push([]) }
    found[found.size - 1].push(word.plain)
  }

  found
}

// The word at `at` follows on from another.
fn starts_thought(split: [Word], at: Size) -> Bool {
  word = split[at].plain[..]
  previous = split[at - 1]
  precedes_i = split.get(at + 1) is some(next) and ["i", "i'd", "i'm"].has(next.plain)
  ["but", "because"].has(word)
    or (["and", "so"].has(word) and precedes_i)
    or (fillers.own_clause.has(previous.plain) and not previous.is_joined)
    or (word == "i" and starts_with_any(split[at..], refusal_wordings.anywhere))
    or (fillers.before_clause.has(previous.plain)
      and is_own_voice(split[at..])
      and starts_with_any(split[at..], refusal_wordings.opening))
}

// "Can we not" is the writer's, but the "can not" in "she tries and can not" is someone else's.
fn is_own_voice(rest: [Word]) -> Bool {
  fillers.own_voice.has(rest[0].plain)
    or rest.first_items(2).map(word => word.plain) == ["can", "we"]
}

// How many words are searched for a refusal, which leaves room for a few such as "really".
const refusal_reach = 12

fn starts_with_any(rest: [Word], wordings: Phrases) -> Bool {
  said = leads.without_lead(rest.first_items(refusal_reach).map(word => word.plain))
  wordings.size_at_start(said) is not none
}

// Drops the words of stress that are inside a wording, or among the fillers that lead up to one.
fn drop_stress(split: [Word]) -> List<Word> {
  var kept = List<Word>(), done: Size = 0
  for (first, last) in wording_spans(split) {
    var start = first
    while start > done and leads_up(split[start - 1].plain) { start -= 1 }

    // A mark before a dropped word passes to the next, unless it's the one in "don't ever, ever".
    var is_joined = true
    for at in done..last + 1 {
      word = split[at]
      is_dropped = at >= start and fillers.stress.has(word.plain)
      is_repeat = is_dropped and at > first and word.plain == split[at - 1].plain
      is_joined = is_joined and (word.is_joined or is_repeat)
      if not is_dropped {
        kept.push(Word { ..word, is_joined })
        is_joined = true
      }
    }

    done = last + 1
  }

  kept + split[done..].list()
}

fn leads_up(plain: Str) -> Bool {
  fillers.before_wording.has(plain) or fillers.stress.has(plain)
}

// Returns the positions of each wording's first and last words, whatever stress is between them.
fn wording_spans(split: [Word]) -> List<(Size, Size)> {
  var positions = List<Size>()
  for at, word in split {
    if not fillers.stress.has(word.plain) and not fillers.inside_wording.has(word.plain) {
      positions.push(at)
    }
  }

  said = positions.map(at => split[at].plain)
  var spans = List<(Size, Size)>(), next: Size = 0
  while next < said.size {
    if refusal_wordings.opening.size_at_start(said[next..]) is some(size) {
      spans.push((positions[next], positions[next + size - 1]))
      next += size
    } else {
      next += 1
    }
  }

  spans
}

// Joins a clause that breaks off after "I" to those that follow, as far as the one that refuses.
fn join_pauses(clauses: [Clause]) -> List<Clause> {
  var joined = List<Clause>(), awaits_verb = false
  for clause in clauses {
    if awaits_verb { joined[joined.size - 1].extend(clause) } else { joined.push(clause) }
    if has_opening_wording(clause) or has_whole_line_wording(clause) {
      awaits_verb = false
    } else if leads.speaker(clause) is some("i") {
      awaits_verb = true
    }
  }

  joined
}
