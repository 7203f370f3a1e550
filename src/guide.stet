// Chooses what to ask next.
import unicode
import ./circle { Circle }
import ./quotes { Quote }
import ./subjects { Declined }
import ./wordings { Reach }

// Something that the guide says: a prompt, or a part of its remark.
pub data Saying { wording: Text, quotes: List<Quote> = [] }

// Returns the wording with each _ filled by the next quote.
pub fn Saying.text(self) -> Text {
  var text = ""
  for at, piece in @wording.split('_').list() {
    if at > 0 { text.add(@quotes[at - 1].in_marks()) }
    text.add(piece)
  }

  text
}

// The quote is the writer's own words, from a line that has nothing declined in it.
pub spec fn may_say(quote: Quote, circle: Circle, declined: Declined) -> Bool {
  quote.is_from(circle.lines) and not declined.rules_out(circle.lines, quote.line)
}

// What a prompt will quote, and the wordings that would suit.
data Plan { choices: List<Text>, quotes: List<Quote> = [] }

// `asked` has the wordings that were used before, which are only repeated when there's no other.
pub fn next_prompt(circle: Circle, declined: Declined, asked: Set<Text>) -> Saying {
  require not circle.is_closed()
  claim every quote in result.quotes { may_say(quote, circle, declined) }

  // It asks about the latest line on the way out, and about the line that's due a partner on the
  // way back, whenever that line has an image that's allowed.
  claim if not circle.lines.is_empty() {
    due = circle.awaited() else circle.lines.size - 1
    if declined.allowed_image(circle.lines, due) is some(image) { result.quotes.first() == image }
  }

  plan = if circle.awaited() is some(line) {
    lead_back(circle, line, declined)
  } else {
    lead_out(circle, declined)
  }

  choices = in_turn(plan.choices, circle)
    .filter(wording => not declined.wordings.has(wording) and not declined.is_named_in(wording))
  wording = choices.first_where(choice => not asked.has(choice))
    else choices.first()
    else wordings.last_resort(plan.quotes.size)
  Saying { wording, quotes: plan.quotes }
}

fn lead_out(circle: Circle, declined: Declined) -> Plan {
  claim every quote in result.quotes { may_say(quote, circle, declined) }

  if circle.lines.is_empty() {
    return Plan { choices: [wordings.opening] + wordings.open_outward }
  }

  latest = circle.lines.size - 1
  image = declined.allowed_image(circle.lines, latest)
    else return Plan { choices: wordings.open_outward }
  Plan { choices: wordings.outward(image.kind, reach_from(latest)), quotes: [image] }
}

table reach_from(line: Int) -> Reach {
  0     => :near
  1..=2 => :middle
  else  => :far
}

// Asks for the partner of an outward line.
fn lead_back(circle: Circle, line: Size, declined: Declined) -> Plan {
  claim every quote in result.quotes { may_say(quote, circle, declined) }

  // If the line has an image, the prompt starts from it, and it never reaches back past that line.
  claim if declined.allowed_image(circle.lines, line) is some(own) { result.quotes.first() == own }
  claim every quote in result.quotes { quote.line >= line }

  image = declined.allowed_image(circle.lines, line)
  match (image, image_since(circle, line, image, declined)) {
    (some(earlier), some(later)) => {
      choices = if line == 0 {
        wordings.closing
      } else if earlier.shares_a_word_with(later.text) {
        wordings.returning_echo
      } else {
        wordings.returning(later.kind)
      }

      Plan { choices, quotes: [earlier, later] }
    }
    (some(earlier), none) => Plan { choices: wordings.returning_alone, quotes: [earlier] }
    (none, some(later)) => Plan { choices: wordings.returning_freely, quotes: [later] }
    (none, none) => Plan { choices: wordings.open_returning }
  }
}

// Returns an image that has appeared since this line, to see the line's own `image` by. That's the
// newest one, except that the first line is set against the turning point.
fn image_since(circle: Circle, line: Size, image: Quote?, declined: Declined) -> Quote? {
  claim if result is some(later) { later.line > line and may_say(later, circle, declined) }

  end = if line == 0 { circle.outward().size } else { circle.lines.size }
  for at in reverse line + 1..end {
    later = declined.allowed_image(circle.lines, at) else continue
    if not (image is some(earlier) and unicode.equals_no_case(earlier.text, later.text)) {
      return later
    }
  }

  none
}

// The first line decides where to start among the choices, so that each day has its own questions.
fn in_turn(choices: [Text], circle: Circle) -> List<Text> {
  first_line = circle.lines.first() else return choices.list()
  start = first_line.bytes.sum(byte => Int(byte)) % choices.size
  choices[start..].list() + choices[..start].list()
}
