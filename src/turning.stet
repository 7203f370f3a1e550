// Decides when the way out has reached its turning point.
import ./grammar { set_of }
import ./quotes
import ./words

pub table Reason | text: Str {
  asked          | "Here the circle turns."
  shift          | "Something shifted there. Here the circle turns."
  echo           | "You've begun to curve back on your own. Here the circle turns."
  half_time      | "Half of the ten minutes has gone. Here the circle turns."
  far_enough     | "You've come a long way out. Here the circle turns."
}

// The guide is listening for a turn from this line on. Any sooner, and there's hardly a circle.
const first_listening_line = 3

// With the way back, this is about as many lines as ten minutes hold.
const furthest_line = 6

// Says why the latest of these outward lines is the turning point, if it is.
pub fn reason(lines: [Text], elapsed: Duration) -> Reason? {
  // The guide always leads outward at least once, and never for so long that there's no way home.
  claim if lines.size <= 1 { result is none }
  claim if lines.size >= 6 or (lines.size >= 2 and elapsed >= 5m) { result is not none }

  if lines.size >= first_listening_line {
    latest = lines[lines.size - 1]
    if shows_a_shift(latest) { return :shift }
    if quotes.image_of(lines, 0) is some(first) and first.shares_a_word_with(latest) {
      return :echo
    }
  }

  if lines.size >= 2 and elapsed >= 5m { return :half_time }
  if lines.size >= furthest_line { :far_enough } else { none }
}

const insights = set_of("""
  realise realised realize realized suddenly actually truth admit understand understood forgive
  forgave miss wish afraid ashamed grateful
  """)

const openings = ["but", "yet", "and yet", "maybe", "perhaps", "now i", "i suppose", "i never"]

// Tests for the words with which a writer stops describing, and starts to see something.
fn shows_a_shift(line: Str) -> Bool {
  plain = words.split(line).map(word => word.plain)
  start = "{plain.first_items(2).join(" ")} "
  plain.any(word => insights.has(word)) or openings.any(opening => start.starts_with("{opening} "))
}
