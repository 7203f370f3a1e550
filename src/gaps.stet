// Tells what kind of break comes before each word, which decides how far a denial reaches.
import unicode
import ./grammar { Role, set_of }
import ./terms { Term }
import ./words { Word }

pub type Gap =
  | open        // Only spaces, signs or quotation marks, as in "100% happy" and "sad/lonely".
  | list_comma  // A comma of a list that goes on to "or" or "nor".
  | comma
  | pause  // A dash, a bracket, an ellipsis or their like.
  | stop   // The end of a thought.

// Returns the gap before each of the line's words.
pub fn before_each(line: Str, split: [Word], roles: [Role], around: [Term]) -> List<Gap> {
  var found = List.filled(split.size, Gap.open)
  for at in 1..split.size {
    if not split[at].is_joined and around[at - 1] != around[at] {
      found[at] = gap_of(line[around[at - 1].end..around[at].start])
    }
  }

  // A list is known by its end, so this works backward.
  var is_in_list = false
  for at in reverse 0..split.size {
    if split[at].plain is "or" | "nor" {
      is_in_list = true
    } else if is_in_list and starts_afresh(split, roles, at) {
      is_in_list = false
    }

    if found[at] is :pause | :stop { is_in_list = false }
    if found[at] is :comma and is_in_list { found[at] = :list_comma }
  }

  found
}

fn gap_of(between: Str) -> Gap {
  if between.replace("...", "").bytes.any(byte => ".!?;:".has(byte)) { return :stop }
  marks = between.char_list().filter(is_break)
  if marks.is_empty() { :open } else if marks == [','] { :comma } else { :pause }
}

// Unicode counts some signs as punctuation.
fn is_break(char: Char) -> Bool {
  unicode.category(char).label.starts_with("P") and not "#%‰&/\\@§*_\"'“”‘’".contains("{char}")
}

const new_starts = set_of("""
  but because i i'd i'll i'm i've we we're he he's she she's they they're it's there's that's
  """)

const contrasts = set_of("and just only so yet")

// Tests for a word that shows a new clause or a contrast, and so is no part of a list. Another word
// follows it.
fn starts_afresh(split: [Word], roles: [Role], at: Size) -> Bool {
  word = split[at]
  if new_starts.has(word.plain) { return true }
  if not word.is_joined { return contrasts.has(word.plain) }

  // A noun has found its verb, unless that ends the item, as in "cold cuts or ham".
  next = split[at + 1]
  ends_item =
    not next.is_joined or (next.plain is "or" | "nor" and roles.get(at + 2) is not some(:verb))
  (roles[at - 1] is :naming or split[at - 1].plain is "it" | "there")
    and (roles[at] is :verb | :modal or grammar.is_link(word.plain))
    and not ends_item
}
