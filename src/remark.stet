// The guide's remark on an entry: what changed, and where the circle remains open. It only reports
// what can be seen in the words, and has no opinion of the writer.
import unicode
import ./circle { Circle }
import ./declined { Declined }
import ./grammar { set_of }
import ./guide { Saying, may_say }
import ./names
import ./phrases
import ./quotes { Quote }
import ./wordings
import ./words

pub data Remark { changed: Saying, open: Saying }

pub fn on(circle: Circle, declined: Declined) -> Remark {
  claim every quote in result.changed.quotes { may_say(quote, circle, declined) }
  claim every quote in result.open.quotes { may_say(quote, circle, declined) }
  claim result.changed.is_well_formed() and result.open.is_well_formed()

  Remark { changed: what_changed(circle, declined), open: where_open(circle, declined) }
}

fn what_changed(circle: Circle, declined: Declined) -> Saying {
  claim every quote in result.quotes { may_say(quote, circle, declined) }
  claim result.is_well_formed()

  if circle.returning().is_empty() { return Saying { wording: "It's too soon to tell." } }

  note = new_note(circle, declined)

  // The outermost pair that can be quoted has had the longest to change.
  count = circle.outward().size
  for line in count - circle.returning().size..count {
    before = declined.allowed_image(circle.lines, line) else continue
    after = declined.allowed_image(circle.lines, 2 * count - 1 - line) else continue
    if unicode.equals_no_case(before.text, after.text) {
      return Saying { wording: "_ went out, and came back the same.{note}", quotes: [before] }
    }

    return Saying {
      wording: comparison(before, after, circle.lines) + note,
      quotes: [before, after],
    }
  }

  Saying {
    wording: "You wrote {circle.returning().size.with_noun("line", "lines")} on the way back, and only you can say.{note}",
  }
}

// Returns the wording for an image and its partner's, by the words that they have in common.
fn comparison(before: Quote, after: Quote, lines: [Text]) -> Text {
  claim wordings.suits(result, 2)

  if before.shares_a_word_with(after.text) { return "_ came back as _." }
  if before.shares_a_word_with(lines[after.line]) { return "You came back to _, and brought _." }
  if after.shares_a_word_with(lines[before.line]) { return "_ stepped back, and _ came forward." }
  "Where you had _, you now have _."
}

table Note | markers: Str                  | text: Str {
  company  | "we us our we're we've we'll" | "The way back speaks of more than one of you."
  future   | "tomorrow i'll we'll someday" | "The way back looks ahead."
  present  | "now tonight"                 | "The way back arrives in the present."
}

// Returns a sentence, after a space, about a note that the way back strikes and the way out didn't.
// A declined line strikes none, since to report it would be to bring it up.
fn new_note(circle: Circle, declined: Declined) -> Text {
  claim wordings.suits(result, 0)

  outward = Set.of(circle.outward().flat_map(line => words_apart_from_names(line)))
  var returning = Set<Text>()
  for line in circle.outward().size..circle.lines.size {
    if not declined.rules_out(circle.lines, line) {
      returning.extend(words_apart_from_names(circle.lines[line]))
    }
  }

  for note in Note.all {
    markers = set_of(note.markers)
    if returning.has_any(markers) and not outward.has_any(markers) { return " {note.text}" }
  }

  ""
}

// Returns the words of a line, apart from names such as "the US".
fn words_apart_from_names(line: Str) -> List<Text> {
  split = words.split(line)
  named = Set.of(names.in_line(line, split))
  split.filter(word => not named.has(line[word.start..word.end])).map(word => word.plain)
}

fn where_open(circle: Circle, declined: Declined) -> Saying {
  claim every quote in result.quotes { may_say(quote, circle, declined) }
  claim result.is_well_formed()

  if not circle.is_closed() {
    waiting = circle.outward().size - circle.returning().size
    return Saying {
      wording: "This entry is unfinished, with {waiting.with_noun("line", "lines")} still to come back to.",
    }
  }

  for line in reverse 0..circle.lines.size {
    if circle.lines[line].ends_with("?")
        and declined.allowed_image(circle.lines, line) is some(image) {
      return Saying { wording: "At _, where you asked a question.", quotes: [image] }
    }
  }

  // The first line is left till last, as the other half of the remark usually speaks of it.
  named_again = Set.of(circle.returning().flat_map(line => phrases.stems_in(line)))
  for line in reverse 0..circle.outward().size {
    image = declined.allowed_image(circle.lines, line) else continue
    if not phrases.stems_in(image.text).any(stem => named_again.has(stem)) {
      return Saying {
        wording: "At _, which you didn't name again. Another circle could start there.",
        quotes: [image],
      }
    }
  }

  named_before = Set.of(circle.outward().flat_map(line => phrases.stems_in(line)))
  for line in circle.outward().size..circle.lines.size {
    image = declined.allowed_image(circle.lines, line) else continue
    if not phrases.stems_in(image.text).any(stem => named_before.has(stem)) {
      return Saying {
        wording: "At _, which only came up on the way back. Another circle could start there.",
        quotes: [image],
      }
    }
  }

  Saying { wording: "Between your last line and your first, where the brush lifts." }
}
