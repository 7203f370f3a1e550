// Finds a clause's lead: the fillers that it opens with, such as the "Sorry I" of "Sorry I can't".
//
// Some fillers can also be the very thing that's said, and all the rules for that are here. A
// description, such as "well", says something after "I'm" or when it leads up to nothing. "No" can
// open a wording, as in "no comment", or be the refusal itself.
import ./bare
import ./fillers
import ./refusal_wordings

fn lead_size(clause: [Text]) -> Size {
  claim result <= clause.size and bare.are_empty(clause[..result])

  var follows_am = false
  for at, word in clause {
    if not fillers.before_wording.has(word) {
      has_entered_wording = at > 0 and refusal_wordings.whole_line.has(clause[at - 1..at + 1])
      return if has_entered_wording { at - 1 } else { at }
    }

    if follows_am and fillers.descriptions.has(word) { return at }
    if word is "i'm" | "im" | "am" { follows_am = true }
  }

  clause.size
}

// Returns the words that a wording is looked for in.
pub fn without_lead(clause: [Text]) -> List<Text> {
  claim if bare.are_empty(result) { bare.are_empty(clause) }
  claim if bare.refuse(result) { bare.refuse(clause) }

  without_inserts(clause[lead_size(clause)..])
}

// Drops the fillers that can be inside a wording, such as "really".
pub fn without_inserts(clause: [Text]) -> List<Text> {
  claim if bare.are_empty(result) { bare.are_empty(clause) }
  claim if bare.refuse(result) { bare.refuse(clause) }

  clause.filter(word => not fillers.inside_wording.has(word))
}

pub fn is_all_lead(clause: [Text]) -> Bool {
  claim if result { bare.are_empty(clause) }

  clause[lead_size(clause)..].all(word => fillers.inside_wording.has(word))
}

// Returns the last word of the lead, adverbs aside, such as the "I" of "but I just".
pub fn speaker(clause: [Text]) -> Str? {
  try clause[..lead_size(clause)].last_where(word => not fillers.before_verb.has(word))
}

// Tests for a clause such as "I'm sorry" or "Oh thank you", but not "really well".
pub fn is_only_polite(clause: [Text]) -> Bool {
  (is_all_lead(clause) or fillers.thanks.has(without_lead(clause)))
    and not clause.any(word => fillers.descriptions.has(word))
}

// Tests for a "no" that ends its clause, or has only what can follow a whole-line wording, as in
// "Well no" and "No for now".
pub fn is_no(clause: [Text]) -> Bool {
  claim if result { bare.are_empty(clause) and bare.refuse(clause) }

  at = clause.find_last("no") else return false
  rest = without_inserts(clause[at + 1..])
  is_all_lead(clause[..at]) and (rest.is_empty() or fillers.after_whole_line.has(rest))
}

// Tests for a line that's only polite, and has a "no" anywhere in it, as in "No I'm sorry".
pub fn is_polite_no(clauses: [List<Text>]) -> Bool {
  clauses.all(is_only_polite) and clauses.any(clause => clause.has("no"))
}
