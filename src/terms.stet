// Finds the whole term that a word is a part of, such as "M&S", "-5°" or "£400".
import unicode
import ./words { Word }

// Where a term is in its line, in bytes.
pub data Term { start: Size, end: Size }

// Returns the term of each of the line's words.
pub fn around(line: Str, split: [Word]) -> List<Term> {
  var found = List<Term>(), first = 0
  for at, word in split {
    if split.get(at + 1) is some(next) and is_glued(line[word.end..next.start], next) { continue }

    start = split[first].start
    term = Term {
      start: start - signs_before(line[..start], line[start]),
      end: word.end + unicode.split_prefix_where(line[word.end..], is_sign).0.size,
    }

    found.grow_to(at + 1, term)
    first = at + 1
  }

  found
}

// A stop before a capital is more likely the end of a sentence, with the space left out.
fn is_glued(gap: Str, next: Word) -> Bool {
  if gap == "." { return not next.is_capitalized and next.plain != "i" }
  gap.char_list().all(char => is_sign(char) or char is '&' | '/' | '@')
}

fn is_sign(char: Char) -> Bool {
  char is '#' | '%' | '°' or ["Sc", "Sm"].has(unicode.category(char).label)
}

// Returns how many bytes at the end of `before` belong to a word that starts with `first_byte`.
fn signs_before(before: Str, first_byte: u8) -> Size {
  (rest, signs) = unicode.split_suffix_where(before, is_sign)
  marks = unicode.split_suffix_where(rest, char => char is '-' | '.').1
  is_minus_or_point = first_byte.is_digit() and marks.size == 1
  signs.size + if is_minus_or_point { 1 } else { 0 }
}
