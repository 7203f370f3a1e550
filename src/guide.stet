// Chooses what to ask next.
import ./circle { Circle }
import ./quotes { Quote }
import ./wordings { Reach }

pub data Prompt { wording: Text, quotes: List<Quote> = [] }

pub spec fn Prompt.is_from(self, lines: [Text]) -> Bool {
  every quote in @quotes { quote.is_from(lines) }
}

// Returns the wording with each _ filled by the next quote.
pub fn Prompt.text(self) -> Text {
  var text = ""
  for at, piece in @wording.split('_').list() {
    if at > 0 { text.add(@quotes[at - 1].in_marks()) }
    text.add(piece)
  }

  text
}

// `asked` has the wordings that were used before, which are only repeated when there's no other.
pub fn next_prompt(circle: Circle, asked: Set<Text>) -> Prompt {
  require not circle.is_closed()
  claim result.is_from(circle.lines)

  if circle.lines.is_empty() { return Prompt { wording: wordings.opening } }
  if circle.has_turned() {
    return Prompt { wording: "Come back a step. What's there now?" }
  }

  latest = circle.lines.size - 1
  image = quotes.image_of(circle.lines, latest)
    else return Prompt { wording: choose(wordings.open_outward, circle, asked) }
  choices = wordings.outward(image.kind, reach_from(latest))
  Prompt { wording: choose(choices, circle, asked), quotes: [image] }
}

table reach_from(line: Int) -> Reach {
  0     => :near
  1..=2 => :middle
  else  => :far
}

// The first line decides where to start among the choices, so that each day has its own questions.
fn choose(choices: [Text], circle: Circle, asked: Set<Text>) -> Text {
  start = circle.lines[0].bytes.sum(byte => Int(byte)) % choices.size
  in_turn = choices[start..].list() + choices[..start].list()
  in_turn.first_where(wording => not asked.has(wording)) else in_turn[0]
}
