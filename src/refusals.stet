// Recognizes a writer declining in their own words, as in "I'd rather not talk about my father",
// and tells a bare refusal from one that's kept in the entry.
import ./bare
import ./clauses {
  Clause, adds_nothing, has_opening_wording, has_whole_line_wording, is_statement, may_be_literal,
  own_words, says_more,
}
import ./leads
import ./names
import ./readings { Reading }
import ./subjects

pub type Refusal =
  | bare                 // The line says nothing of its own, as in "I don't want to talk about it".
  | kept(subject: Text)  // The line says more, so it goes in the entry. This is all that it names.

// A line can say something and yet name nothing, as "I still can't talk about her" and "I can't go
// there" do. It goes in the entry, and declines only what any pass would.
const kept_with_no_subject = Refusal.kept("")

pub fn find(line: Str) -> Refusal? {
  // The harm to rule out: losing a sentence that says something. A line is only bare if it has a
  // word that refuses, no word but those in bare.stet, and no digit, sign or emoji.
  claim if result is some(:bare) {
    plain = readings.as_written(line).words.map(word => word.plain)
    bare.refuse(plain) and bare.are_empty(plain)
  }

  claim if result is some(:bare) {
    every char in line.char_list() { bare.is_plain(char) }
  }

  written = readings.as_written(line)
  retry_without_stress(written, retry_without_pauses(written, judge(written)))
}

// A pause makes "I just... don't go there" look like a request, so a refusal is only bare if it's
// bare without one too. `verdict` is what was made of the reading as it stands.
fn retry_without_pauses(reading: Reading, take verdict: Refusal?) -> Refusal? {
  claim if result is some(:bare) { (old verdict) is some(:bare) }

  if verdict is not some(:bare) { return verdict }
  unpaused = reading.without_pauses() else return verdict

  // If joining the clauses hides the refusal, as in "I, for now, don't go there", it's still a
  // pass.
  judge(unpaused) else if unpaused.clauses.any(is_statement) { none } else { kept_with_no_subject }
}

// Stress hides the wording in "I don't even want to talk about it", and isn't to be declined. It
// does add something, so a refusal that's only found without it is never bare.
fn retry_without_stress(reading: Reading, take verdict: Refusal?) -> Refusal? {
  claim if result is some(:bare) { (old verdict) is some(:bare) }

  if verdict is some(:bare) { return verdict }
  unstressed = reading.without_stress() else return verdict
  match try retry_without_pauses(unstressed, judge(unstressed)) {
    :bare => kept_with_no_subject
    :kept(subject) => :kept(subject)
  }
}

// Looks for a refusal in one reading of a line, and tells bare from kept.
fn judge(reading: Reading) -> Refusal? {
  claim if result is some(:bare) {
    (any clause in reading.clauses { bare.refuse(clause) })
      and (every clause in reading.clauses { bare.are_empty(clause) })
      and every char in reading.line.char_list() { bare.is_plain(char) }
  }

  (line, clauses) = (reading.line, reading.clauses[..])
  first = if is_whole_line_refusal(clauses) {
    clauses.size
  } else {
    try clauses.find_where(has_opening_wording)
  }

  disguised = subjects.disguised_names(reading)
  if not clauses.any(says_more)
      and line.char_list().all(bare.is_plain)
      and (names.is_shouted(line) or not refuses_any(clauses, disguised)) {
    return if clauses.any(may_be_literal) { kept_with_no_subject } else { :bare }
  }

  :kept(subjects.named_by_refusal(reading, first, disguised))
}

// Tests for a refusal that has one of these names for its subject.
fn refuses_any(clauses: [Clause], disguised: [Text]) -> Bool {
  plain = Set.of(disguised.map(name => name.lower_ascii()))
  not plain.is_empty()
    and clauses.any(
      clause => has_opening_wording(clause) and own_words(clause).any(word => plain.has(word))
    )
}

fn is_whole_line_refusal(clauses: [Clause]) -> Bool {
  claim if result {
    any clause in clauses { bare.refuse(clause) }
  }

  if leads.is_polite_no(clauses) { return true }
  last = clauses.find_last_where(has_whole_line_wording) else return false
  clauses[..last].all(clause => leads.is_all_lead(clause) or adds_nothing(clause))
    and clauses[last..].all(adds_nothing)
}
