// Decides how far a denial, such as "not" or "never", reaches. A quote has to take in one that
// reaches it, since to quote "happy" from "I was not happy" would be exact, and untrue.
import ./gaps { Gap }
import ./grammar { Role, set_of }
import ./terms { Term }
import ./words { Word }

const denying_words = set_of("""
  not no never cannot hardly barely without nothing nobody none neither nor dont didnt cant wasnt
  """)

fn is_denial(plain: Str) -> Bool { plain.ends_with("n't") or denying_words.has(plain) }

// How many words back a denial is looked for.
const longest_reach = 4

pub data Denial {
  at: Size,                    // The position of its word.
  crosses_sign_or_list: Bool,  // As in "not 100% happy" and "not sad, or lonely".
}

// Finds the denials of one line.
pub type Finder { words: [Word], roles: [Role], terms: [Term], gaps: List<Gap> }

pub fn Finder.new(line: Str, split: [Word], roles: [Role], around: [Term]) -> Finder {
  Finder { words: split, roles, terms: around, gaps: gaps.before_each(line, split, roles, around) }
}

// Returns the denial that reaches the word at `first`, or else the start of that word's term.
pub fn Finder.denial_of(self, first: Int) -> Denial? {
  term_start = @terms.partition_point(term => term.start < @terms[first].start)
  at = try (@denial_before(first) else @denial_before(term_start))
  Denial {
    at,
    crosses_sign_or_list: @runs_on(at, first)
      and not @words[at + 1..first + 1].all(word => word.is_joined),
  }
}

fn Finder.denial_before(self, first: Int) -> Int? {
  var nor: Int? = none
  for at in reverse max(first - longest_reach, 0)..first {
    plain = @words[at].plain[..]
    if @gaps[at + 1] is :stop or ["and", "but", "because"].has(plain) { break }
    if not is_denial(plain) { continue }

    // After the commas of a list, "nor" only carries on the denial that began it.
    if nor is not none and not @gaps[at + 1..first + 1].has(:list_comma) { break }
    if not @runs_on(at, first) and not @reaches_past_marks(at, first) { break }
    if plain != "nor" { return at }
    nor = at
  }

  nor
}

// Tests for nothing between a denial and a word but signs, and the commas of a list that it begins.
fn Finder.runs_on(self, denial: Int, first: Int) -> Bool {
  @gaps[denial + 1] is :open and @gaps[denial + 2..first + 1].all(gap => gap is :open | :list_comma)
}

// A "not" reaches past other marks too, as in "not, in truth, happy", unless it has already found
// something to deny, as in "not warm, the heron".
fn Finder.reaches_past_marks(self, denial: Int, first: Int) -> Bool {
  // What's joined to the phrase by a sign is a part of it, as in "not really, 100% happy".
  var start = first
  while not @words[start].is_joined and @gaps[start] is :open { start -= 1 }

  plain = @words[denial].plain[..]
  is_spent =
    @words[denial + 1].is_joined and @roles[denial + 1..start].any(role => role is :naming | :verb)
  (plain is "not" | "never" or plain.ends_with("n't")) and not is_spent
}
