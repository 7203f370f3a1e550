// The writer's words as the guide repeats them. Only this module can make a Quote.
import ./phrases
import ./vocabulary { Kind }

pub type Quote {
  pub readonly line: Size,  // The position of the line that it's from.
  start: Size,              // Where it is in that line, in bytes.
  pub readonly text: Text,
  pub readonly kind: Kind,
}

pub spec fn Quote.is_from(self, lines: [Text]) -> Bool {
  @line < lines.size and appears_at(lines[@line].bytes, @text.bytes, @start)
}

pub fn Quote.in_marks(self) -> Text {
  claim result == "“" + @text + "”"

  "“{@text}”"
}

// This goes by the words themselves and not their loose stems, as the guide will say that it's so.
pub fn Quote.shares_a_word_with(self, text: Str) -> Bool {
  phrases.words_in(@text).has_any(phrases.words_in(text))
}

// Returns the image of a line, which is its most distinctive phrase. It depends only on that line
// and those before it, so the way back meets the same images as the way out.
pub fn image_of(lines: [Text], line: Size) -> Quote? {
  require line < lines.size
  claim if result is some(quote) { quote.line == line and quote.is_from(lines) }

  familiar = Set.of(lines[..line].flat_map(earlier => phrases.stems_in(earlier)))
  phrase = try phrases.most_distinctive(lines[line], familiar)
  text = lines[line][phrase.start..phrase.end]
  Quote { line, start: phrase.start, text, kind: phrase.kind }
}
