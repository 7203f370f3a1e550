// Splits a line into words, and reduces a word to a stem that its other forms share.
import unicode

pub data Word {
  start: Size,  // Where the word is in its line, in bytes.
  end: Size,
  plain: Text,           // The word in lower case, with straight apostrophes.
  is_capitalized: Bool,  // As a name is. A word that's all in capitals isn't.
  is_joined: Bool,       // Only spaces come between it and the word before.
}

pub fn split(line: Str) -> List<Word> {
  var found = List<Word>(), start: Size? = none, previous = ' '
  for (at, char) in unicode.char_indices(line) {
    if is_word_char(char) {
      if start is none and not is_mark(char) { start = at }
    } else if start is some(from) and not is_link(previous, char, line[at + char.utf8_size()..]) {
      found.push(word_at(line, from, at, found.last()))
      start = none
    }

    previous = char
  }

  if start is some(from) { found.push(word_at(line, from, line.size, found.last())) }
  found
}

fn is_word_char(char: Char) -> Bool {
  unicode.is_letter(char) or unicode.is_digit(char) or is_mark(char)
}

// A mark goes with the character before it, as an accent does, or the selector that ends ❤️.
fn is_mark(char: Char) -> Bool { unicode.category(char).label.starts_with("M") }

// Tests for punctuation inside a word, as in "don't", "half-moon" and "6:15".
fn is_link(before: Char, char: Char, rest: Str) -> Bool {
  after = first_char(rest) else return false
  if char == '-' or is_apostrophe(char) { return is_word_char(after) }
  char is '.' | ',' | ':' and before.is_digit() and after.is_digit()
}

// Keyboards differ in which of these is nearest to hand.
fn is_apostrophe(char: Char) -> Bool { char is '\'' | '’' | '‘' | 'ʼ' | '´' | '`' }

pub fn with_straight_apostrophes(text: Str) -> Text {
  Text.from_chars(text.char_list().map(char => if is_apostrophe(char) { '\'' } else { char }))
}

fn first_char(text: Str) -> Char? {
  var rest = text
  rest.next_char()
}

const abbreviations: List<Text> = ["dr", "mr", "mrs", "ms", "st"]

// A full stop after one of these doesn't part it from the next word, as in "Dr. Patel".
pub fn is_abbreviation(plain: Str) -> Bool { abbreviations.has(plain) }

fn word_at(line: Str, start: Size, end: Size, previous: read Word?) -> Word {
  text = line[start..end]
  var is_joined = false
  if previous is some(before) {
    gap = unicode.trim(line[before.end..start])
    is_joined = gap.is_empty()
      or (gap == "." and is_abbreviation(before.plain))
      or ((gap == "'" or gap == "’")
        and before.plain.ends_with("s")
        and start > before.end + gap.size)
  }

  Word {
    start,
    end,
    plain: unicode.lower(unicode.nfkc(with_straight_apostrophes(text))),
    is_capitalized: first_char(text) is some(first)
      and unicode.is_upper(first)
      and text != unicode.upper(text),
    is_joined,
  }
}

// Each line has words that name the same subject, though no ending turns one into another.
const families = """
  father dad daddy papa
  mother mum mom mummy mommy mama
  grandmother grandma granny gran nana
  grandfather grandpa grandad granddad
  child children kid
  wife wives
  man men
  woman women
  foot feet
  tooth teeth
  knife knives
  leaf leaves
  death die died dying dead funeral
  illness ill sick sickness
  loss lose lost
  grief grieve
  fight fought argue argument quarrel
  marriage marry wedding
  pregnancy pregnant
  anger angry
  fear afraid scared frightened
  sadness sad
  loneliness lonely
  cry cried
  job work
  """

const family_heads: Map<Text, Text> = heads_of(families)

fn heads_of(lines: Str) -> Map<Text, Text> {
  var heads = Map<Text, Text>()
  for line in lines.lines() {
    for member in line.words() {
      heads[without_ending(member)] = without_ending(line.cut(' ').0)
    }
  }

  heads
}

// Returns the stems of a plain word and of its parts. They're loose on purpose, since it's better
// to take "care" for "car" than to miss "Dad's" after "my father" was declined.
pub fn stems(plain: Str) -> List<Text> {
  parts = without_marks(plain).split('-').map(part => "{without_short_verb(part)}")
  var found = List<Text>()
  for part in parts + [parts.join("")] {
    for form in with_singulars(part) {
      stem = without_ending(form)
      found.push(family_heads.get(stem) else stem)
    }
  }

  Set.of(found).keys()
}

// Drops what a writer may or may not type: the accent in "fiancé", and the comma in "4,000".
fn without_marks(plain: Str) -> Text {
  Text.from_chars(
    unicode.nfd(plain).char_list().filter(char => char is not '\u{300}'..='\u{36f}' | ',')
  )
}

// Returns "dad" for "dad's", "dad'll" or "dad'd've".
fn without_short_verb(plain: Str) -> Str {
  var word = plain
  for ending in ["'ve", "'s", "'ll", "'d", "'re", "'"] { word = word.trim_suffix(ending) }
  word
}

// Adds the singulars that dropping an ending would miss, as in "bonuses", "exes" and "GPs". The
// word itself stays, since "uses" and "gas" only look like those.
fn with_singulars(word: Str) -> List<Str> {
  var forms: List<Str> = [word], last = word
  if word.size >= 4 and (word.ends_with("ses") or word.ends_with("xes")) {
    last = word.trim_suffix("es")
    forms.push(last)
  }

  if last.size == 3 { forms.push(last.trim_suffix("s")) }
  forms
}

fn without_ending(plain: Str) -> Text {
  var stem = plain
  for ending in ["s", "ing", "ed", "e", "i", "y"] {
    if stem.strip_suffix(ending) is some(rest) and rest.size >= 3 { stem = rest }
  }

  // "Running" has a doubled letter that "run" lacks.
  size = stem.size
  if size > 3 and stem[size - 1].is_letter() and stem[size - 1] == stem[size - 2] {
    stem = stem[..size - 1]
  }

  stem
}
