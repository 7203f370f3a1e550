// Tells whether a clause refuses, and whether it says anything more.
import ./bare
import ./fillers
import ./leads { is_all_lead, without_inserts, without_lead }
import ./refusal_wordings

// A clause's words, in their plain forms.
pub type Clause = List<Text>

pub fn has_opening_wording(clause: [Text]) -> Bool {
  claim if result { bare.refuse(clause) }

  refusal_wordings.opening.size_at_start(without_lead(clause)) is not none
}

pub fn has_whole_line_wording(clause: [Text]) -> Bool {
  claim if result { bare.are_empty(clause) and bare.refuse(clause) }

  leads.is_no(clause)
    or (refusal_wordings.whole_line.has(without_lead(clause)) and not is_statement(clause))
}

// Tells "I don't go there" and "I'm not that" from the requests "Don't go there" and "Not that".
pub fn is_statement(clause: [Text]) -> Bool {
  speaker = leads.speaker(clause) else return false
  said = without_lead(clause)
  match speaker {
    "i" => said.first() is some("don't" | "dont" | "do" | "stop" | "change" | "leave" | "skip")
      and not said.first_items(3).any(word => ["want", "wanna", "feel"].has(word))
    "i'm" | "im" | "am" => said.is_empty() or refusal_wordings.whole_line.has(said)
    "would" => said.is_empty()
    else => false
  }
}

// Tests for a clause such as "I can't go there", which may be about a real place.
pub fn may_be_literal(clause: [Text]) -> Bool {
  clause.has("i") and refusal_wordings.literal.size_at_start(without_lead(clause)) is not none
}

// Tests for a clause that can stand beside a whole-line wording, as a courtesy can.
pub fn adds_nothing(clause: [Text]) -> Bool {
  leads.is_only_polite(clause)
    or has_whole_line_wording(clause)
    or fillers.after_whole_line.has(clause)
    or (clause is [word] and fillers.own_clause.has(word))
}

// Tests for a clause that adds something to its line's refusal. Any word that isn't known to be
// empty counts, since it's far worse to lose a sentence than to keep a refusal.
pub fn says_more(clause: [Text]) -> Bool {
  claim result or bare.are_empty(clause)

  if is_statement(clause) { return true }
  if is_all_lead(clause) { return clause.has("id") }  // With no verb to follow, it's not I'd.
  if has_whole_line_wording(clause) { return false }

  own = own_words(clause)
  if not has_opening_wording(clause) { return not own.all(word => fillers.beside_bare.has(word)) }

  // In "talk about today", unlike "talk about it today" or "go there today", the day is the
  // subject.
  names_the_day = own.first() is some("today" | "tonight")
    and not clause.any(word => ["there", "that", "this"].has(word))
  names_the_day or not own.all(word => fillers.pointers.has(word) or fillers.beside_bare.has(word))
}

// Returns the words of a clause, without those that only serve to refuse.
pub fn own_words(clause: [Text]) -> List<Text> {
  claim if bare.are_empty(result) { bare.are_empty(clause) }

  said = without_lead(clause)
  is_refusal = refusal_wordings.opening.size_at_start(said) is not none
  without_stock_phrases(if is_refusal { said } else { without_inserts(clause) })
}

fn without_stock_phrases(said: [Text]) -> List<Text> {
  claim if bare.are_empty(result) { bare.are_empty(said) }

  var own = List<Text>(), at: Size = 0
  while at < said.size {
    // Only empty words have been skipped.
    invariant if bare.are_empty(own) { bare.are_empty(said[..at]) }

    if refusal_wordings.stock_phrases.size_at_start(said[at..]) is some(size) {
      at += size
    } else {
      own.push(said[at])
      at += 1
    }
  }

  own
}
