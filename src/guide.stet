// Chooses what to ask next.
import unicode
import ./circle { Circle }
import ./quotes { Quote }
import ./wordings { Reach }

pub data Prompt { wording: Text, quotes: List<Quote> = [] }

pub spec fn Prompt.is_from(self, lines: [Text]) -> Bool {
  every quote in @quotes { quote.is_from(lines) }
}

// Returns the wording with each _ filled by the next quote.
pub fn Prompt.text(self) -> Text {
  var text = ""
  for at, piece in @wording.split('_').list() {
    if at > 0 { text.add(@quotes[at - 1].in_marks()) }
    text.add(piece)
  }

  text
}

// `asked` has the wordings that were used before, which are only repeated when there's no other.
pub fn next_prompt(circle: Circle, asked: Set<Text>) -> Prompt {
  require not circle.is_closed()
  claim result.is_from(circle.lines)

  if circle.lines.is_empty() { return Prompt { wording: wordings.opening } }
  if circle.awaited() is some(line) { return lead_back(circle, line, asked) }
  lead_out(circle, asked)
}

fn lead_out(circle: Circle, asked: Set<Text>) -> Prompt {
  claim result.is_from(circle.lines)

  latest = circle.lines.size - 1
  image = quotes.image_of(circle.lines, latest)
    else return Prompt { wording: choose(wordings.open_outward, circle, asked) }
  choices = wordings.outward(image.kind, reach_from(latest))
  Prompt { wording: choose(choices, circle, asked), quotes: [image] }
}

table reach_from(line: Int) -> Reach {
  0     => :near
  1..=2 => :middle
  else  => :far
}

// Asks for the partner of an outward line.
fn lead_back(circle: Circle, line: Size, asked: Set<Text>) -> Prompt {
  claim result.is_from(circle.lines)

  // If the line has an image, the prompt starts from it, and it never reaches back past that line.
  claim if quotes.image_of(circle.lines, line) is some(own) { result.quotes.first() == own }
  claim every quote in result.quotes { quote.line >= line }

  image = quotes.image_of(circle.lines, line)
  match (image, image_since(circle, line, image)) {
    (some(earlier), some(later)) => {
      choices = if line == 0 {
        wordings.closing
      } else if earlier.shares_a_word_with(later.text) {
        wordings.returning_echo
      } else {
        wordings.returning(later.kind)
      }

      Prompt { wording: choose(choices, circle, asked), quotes: [earlier, later] }
    }
    (some(earlier), none) => Prompt {
      wording: choose(wordings.returning_alone, circle, asked),
      quotes: [earlier],
    }
    (none, some(later)) => Prompt {
      wording: choose(wordings.returning_freely, circle, asked),
      quotes: [later],
    }
    (none, none) => Prompt { wording: choose(wordings.open_returning, circle, asked) }
  }
}

// Returns an image that has appeared since this line, to see the line's own `image` by. That's the
// newest one, except that the first line is set against the turning point.
fn image_since(circle: Circle, line: Size, image: Quote?) -> Quote? {
  claim if result is some(later) { later.line > line and later.is_from(circle.lines) }

  end = if line == 0 { circle.outward().size } else { circle.lines.size }
  for at in reverse line + 1..end {
    later = quotes.image_of(circle.lines, at) else continue
    if not (image is some(earlier) and unicode.equals_no_case(earlier.text, later.text)) {
      return later
    }
  }

  none
}

// The first line decides where to start among the choices, so that each day has its own questions.
fn choose(choices: [Text], circle: Circle, asked: Set<Text>) -> Text {
  start = circle.lines[0].bytes.sum(byte => Int(byte)) % choices.size
  in_turn = choices[start..].list() + choices[..start].list()
  in_turn.first_where(wording => not asked.has(wording)) else in_turn[0]
}
