// The most that a line can say and still be left out of the entry. The words are written out apart
// from the lists in refusals.stet, so that a slip in those stops the build or fails the proof.
import unicode
import ./grammar { set_of }

const refusing_words = set_of("""
  no nope not don't dont can't cant cannot won't wont stop pass skip leave change else
  """)

// This is a list because the prover can't look inside a set of this size.
const empty_words = refusing_words.union(set_of("""
  about actually again all am and answer any anymore anything ask asking at bring but can comment
  discuss do either ever feel for further get go going her here him honestly i i'd i'm id if im into
  is it it's just let's lets like me mention mind moment more much now of oh ok okay one or please
  prefer question rather ready really right say so something sorry speak stuff subject talk talking
  thank thanks that that's the them there these think this those though to today tonight up very
  wanna want we well with would write yet you
  """))
  .keys()

pub spec fn are_empty(words: [Text]) -> Bool {
  every word in words { empty_words.has(word) }
}

pub spec fn refuse(words: [Text]) -> Bool {
  any word in words { refusing_words.has(word) }
}

// A digit, an emoji, a sign such as £, or another alphabet can all name something.
pub fn is_plain(char: Char) -> Bool {
  char is 'a'..='z' | 'A'..='Z' or char.is_space() or unicode.category(char).label.starts_with("P")
}

// Some of the empty words.
pub type EmptyWords { all: Set<Text> } where every word in all { empty_words.has(word) }

pub fn EmptyWords.of(take all: Set<Text>) -> EmptyWords { EmptyWords { all } }

pub fn EmptyWords.has(self, word: Str) -> Bool {
  claim if result { empty_words.has(word) }

  @all.has(word)
}

// Phrases that are made only of empty words.
pub type Phrases { all: Set<List<Text>>, longest: Size }
  where every phrase in all {
    every word in phrase { empty_words.has(word) }
  }

pub fn Phrases.of(texts: [Text]) -> Phrases {
  phrases = texts.map(text => text.words().map(word => "{word}"))
  Phrases { all: Set.of(phrases), longest: phrases.map(phrase => phrase.size).max() else 0 }
}

pub fn Phrases.all_refuse(self) -> Bool {
  @all.all(phrase => phrase.any(word => refusing_words.has(word)))
}

pub type Refusals = Phrases where it.all_refuse()

pub fn Phrases.has(self, words: [Text]) -> Bool {
  claim if result { are_empty(words) }
  claim if result and @all_refuse() { refuse(words) }

  @all.has(words)
}

// Returns the size of the longest of the phrases that these words start with.
pub fn Phrases.size_at_start(self, words: [Text]) -> Size? {
  claim if result is some(size) { 1 <= size <= words.size and are_empty(words[..size]) }
  claim if result is not none and @all_refuse() { refuse(words) }

  for size in reverse 1..min(@longest, words.size) + 1 {
    if @has(words[..size]) { return size }
  }

  none
}
