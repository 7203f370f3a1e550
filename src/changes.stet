// What replies do to an entry. These say what happened, and not what was typed, so that an entry
// can be taken up again without asking how the guide would have read each reply.
import ./circle { Circle }

pub type Change = line(Line) | turn | pass(Pass)

pub data Line {
  text: Text,
  question: Text,  // The wording of the prompt that it answered.
  is_refusal: Bool = false,
}

pub data Pass {
  question: Text,  // The wording of the prompt that was passed.
  subject: Text,   // What the writer named, which may be nothing.
  quotes: List<PassedQuote>,
}

pub data PassedQuote {
  text: Text,
  source: Text,  // The whole of the line that it's from.
  line: Size?,   // That line's position, if it's in the same entry.
}

pub spec fn Change.words(self) -> Text? {
  if self is :line(line) { line.text } else { none }
}

// Tests for a change that could come next in this circle.
pub fn Change.fits(self, circle: Circle) -> Bool {
  match self {
    :line(_) | :pass(_) => not circle.is_closed()
    :turn => not circle.has_turned() and not circle.lines.is_empty()
  }
}
