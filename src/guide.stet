// Chooses what to ask next.
import unicode
import ./circle { Circle }
import ./declined { Declined }
import ./quotes { Quote }
import ./wordings { Reach }

// Something that the guide says: a prompt, or a part of its remark.
pub data Saying { wording: Text, quotes: List<Quote> = [] }

// The pieces of a wording, with the next quote in quotation marks between each two.
spec fn filled(pieces: [[u8]], quotes: [Quote]) -> [u8] {
  if pieces.size <= 1 { return pieces.first() else [] }
  quote = quotes.get(pieces.size - 2) else return []
  filled(pieces[..pieces.size - 1], quotes) + "“" + quote.text + "”" + pieces[pieces.size - 1]
}

// Returns the wording with each _ filled by the next quote.
pub fn Saying.text(self) -> Text {
  claim result == filled(@wording.parts('_'), @quotes)

  // The harm to rule out: a quote that's changed or lost on its way into the sentence.
  claim if @is_well_formed() {
    every quote in @quotes { result.contains("“" + quote.text + "”") }
  }

  pieces = @wording.split('_').list()
  var text = ""
  for at, piece in pieces {
    if at > 0 { text.add(@quotes[at - 1].in_marks()) }
    text.add(piece)
  }

  prove if @is_well_formed() {
    every at in 0..@quotes.size { text.contains("“" + @quotes[at].text + "”") }
  } by {
    one_more_piece_than_slots(@wording)
  }

  text
}

proof fn one_more_piece_than_slots(wording: [u8]) {
  claim wording.parts('_').size == wording.count_of('_') + 1
}

pub spec fn Saying.is_well_formed(self) -> Bool { wordings.suits(@wording, @quotes.size) }

// The quote is the writer's own words, from a line that has nothing declined in it.
pub spec fn may_say(quote: Quote, circle: Circle, declined: Declined) -> Bool {
  quote.is_from(circle.lines) and not declined.rules_out(circle.lines, quote.line)
}

// The question wasn't passed, and has no declined word of its own.
pub spec fn may_ask(wording: Str, declined: Declined) -> Bool {
  not declined.wordings.has(wording) and not declined.is_named_in(wording)
}

// What a prompt will quote, and the wordings that would suit.
data Plan { choices: List<Text>, quotes: List<Quote> = [] }

spec fn Plan.is_well_formed(self) -> Bool {
  @quotes.size <= 2 and every choice in @choices { wordings.suits(choice, @quotes.size) }
}

// `asked` has the wordings that were used before, which are only repeated when there's no other.
pub fn next_prompt(circle: Circle, declined: Declined, asked: Set<Text>) -> Saying {
  require not circle.is_closed()
  claim every quote in result.quotes { may_say(quote, circle, declined) }
  claim result.is_well_formed()
  claim may_ask(result.wording, declined)
    or result.wording == wordings.last_resort(result.quotes.size)

  // It asks about the latest line on the way out, and about the line that's due a partner on the
  // way back, whenever that line has an image that's allowed.
  claim if not circle.lines.is_empty() {
    due = circle.awaited() else circle.lines.size - 1
    if declined.allowed_image(circle.lines, due) is some(image) { result.quotes.first() == image }
  }

  plan = if circle.awaited() is some(line) {
    lead_back(circle, line, declined)
  } else {
    lead_out(circle, declined)
  }

  Saying { wording: choose_wording(plan, circle, declined, asked), quotes: plan.quotes }
}

// The first prompt of an entry that begins from a quote of an earlier one.
pub fn reopening_prompt(quote: Quote, declined: Declined) -> Saying {
  claim result.quotes == [quote] and result.is_well_formed()
  claim result.wording
    == if may_ask(wordings.reopening, declined) {
      wordings.reopening
    } else {
      wordings.last_resort(1)
    }

  wording = if is_allowed(wordings.reopening, declined) {
    wordings.reopening
  } else {
    wordings.last_resort(1)
  }

  Saying { wording, quotes: [quote] }
}

fn is_allowed(wording: Str, declined: Declined) -> Bool {
  not declined.wordings.has(wording) and not declined.is_named_in(wording)
}

fn choose_wording(plan: Plan, circle: Circle, declined: Declined, asked: Set<Text>) -> Text {
  claim result == wordings.last_resort(plan.quotes.size)
    or (plan.choices.has(result) and may_ask(result, declined))

  choices = in_turn(plan.choices, circle).filter(wording => is_allowed(wording, declined))
  choices.first_where(choice => not asked.has(choice))
    else choices.first()
    else wordings.last_resort(plan.quotes.size)
}

fn lead_out(circle: Circle, declined: Declined) -> Plan {
  claim every quote in result.quotes { may_say(quote, circle, declined) }
  claim result.is_well_formed()

  if circle.lines.is_empty() {
    return Plan { choices: [wordings.opening] + wordings.open_outward }
  }

  latest = circle.lines.size - 1
  image = declined.allowed_image(circle.lines, latest)
    else return Plan { choices: wordings.open_outward }
  Plan { choices: wordings.outward(image.kind, reach_from(latest)), quotes: [image] }
}

table reach_from(line: Int) -> Reach {
  0     => :near
  1..=2 => :middle
  else  => :far
}

// Asks for the partner of an outward line.
fn lead_back(circle: Circle, line: Size, declined: Declined) -> Plan {
  claim every quote in result.quotes { may_say(quote, circle, declined) }
  claim result.is_well_formed()

  // If the line has an image, the prompt starts from it, and it never reaches back past that line.
  claim if declined.allowed_image(circle.lines, line) is some(own) { result.quotes.first() == own }
  claim every quote in result.quotes { quote.line >= line }

  image = declined.allowed_image(circle.lines, line)
  match (image, image_since(circle, line, image, declined)) {
    (some(earlier), some(later)) => {
      choices = if line == 0 {
        wordings.closing
      } else if earlier.shares_a_word_with(later.text) {
        wordings.returning_echo
      } else {
        wordings.returning(later.kind)
      }

      Plan { choices, quotes: [earlier, later] }
    }
    (some(earlier), none) => Plan { choices: wordings.returning_alone, quotes: [earlier] }
    (none, some(later)) => Plan { choices: wordings.returning_freely, quotes: [later] }
    (none, none) => Plan { choices: wordings.open_returning }
  }
}

// Returns an image that has appeared since this line, to see the line's own `image` by. That's the
// newest one, except that the first line is set against the turning point.
fn image_since(circle: Circle, line: Size, image: Quote?, declined: Declined) -> Quote? {
  claim if result is some(later) { later.line > line and may_say(later, circle, declined) }

  end = if line == 0 { circle.outward().size } else { circle.lines.size }
  for at in reverse line + 1..end {
    later = declined.allowed_image(circle.lines, at) else continue
    if not (image is some(earlier) and unicode.equals_no_case(earlier.text, later.text)) {
      return later
    }
  }

  none
}

// The first line decides where to start among the choices, so that each day has its own questions.
fn in_turn(choices: [Text], circle: Circle) -> List<Text> {
  claim every choice in result { choices.has(choice) }

  first_line = circle.lines.first() else return choices.list()
  start = first_line.bytes.sum(byte => Int(byte)) % choices.size
  choices[start..].list() + choices[..start].list()
}
