import ./session { after }
import ./writer { Act, Draft, Subject }

const date = Date { year: 2027, month: 1, day: 4 }

// Returns the journal after a sitting for each of these, whose lines are apart by |.
fn journal_of(sittings: [Str]) -> Journal {
  var book = Journal.new()
  for typed in sittings {
    sitting = after(typed.split('|').list(), book.begin())
    place: Place = if sitting.circle.lines.is_empty() { :no_entry } else { :new_entry(date) }
    book.add(Record { place, changes: sitting.changes })
  }

  book
}

fn is_quoted(book: Journal, line: Str) -> Bool {
  not after([line], book.begin()).prompt().quotes.is_empty()
}

test "what a passed prompt quoted stays declined, and the rest of its line doesn't" {
  book =
    journal_of(["Sarah and I ate cold egg sandwiches after the funeral.|{each("/pass", "No")}"])
  expect not is_quoted(book, "The sandwiches were stale.")
  expect is_quoted(book, "I keep thinking of the funeral.") and is_quoted(book, "A fern for Sarah")
}

test "both quotes of a passed prompt stay declined" {
  book = journal_of(["a teapot|a fern|/turn|a wing|/pass"])
  expect not is_quoted(book, "my teapot") and not is_quoted(book, "ferns")
  expect is_quoted(book, "a wing")
}

test "what the writer names stays declined in every form, even with no entry" {
  subject = each(Subject.all)
  forms = subject.mentions()
  for named in forms {
    for refusal in ["/pass {named.text()}", "I don't want to talk about {named.text()}."] {
      book = journal_of([refusal, "a gull"])
      expect forms.all(again => not is_quoted(book, "A fern for {again.text()}"))
      expect is_quoted(book, "A fern")
    }
  }
}

test "a day is only declined in its own entry, but what was named with it lasts" {
  day = each("today", "tonight", "tomorrow", "yesterday")
  spelled = each("{day}", day.upper_ascii(), "{day[..1].upper_ascii()}{day[1..]}")
  book = journal_of([
    each(
      "/pass {spelled} and the exam",
      "/pass {spelled}'s exam",
      "I can't talk about {spelled} or the exam",
      "I sat {spelled}'s exam|/pass",
    ),
  ])
  expect not is_quoted(book, "the exam")
  for line in ["{spelled} the vet", "The vet, {day}", "{spelled}'s vet"] {
    expect is_quoted(book, line)
  }
}

test "a passed question is asked again in another entry, unless it has a declined word" {
  expect journal_of(["/pass|a teapot"]).begin().prompt().text()
    == "Write one sentence about your day."

  var sitting = journal_of(["/pass the sky"]).begin()
  for _ in 0..6 {
    expect not sitting.prompt().text().contains("sky")
    _ = sitting.hear(:pass(""), 0s)
  }
}

// Its remark says that it remains open at “her red accordion”.
const finished = "an old waltz|Sarah had her red accordion|/turn|a cousin|a step"

fn asked_from(book: Journal, typed: [Str] = []) -> Text {
  after(typed, book.begin_from(0)).prompt().text()
}

fn reopening_at(quote: Str) -> Text {
  "You left a circle open at “{quote}”. Write one sentence from there."
}

test "a new entry begins where the remark would now say that the circle is open" {
  expect asked_from(journal_of([finished])) == reopening_at("her red accordion")
  expect asked_from(journal_of([finished]), ["", "/turn", "/help"])
    == reopening_at("her red accordion")
  expect asked_from(journal_of([finished, "/pass Sarah"])) == reopening_at("an old waltz")
  expect asked_from(journal_of([finished, "Sarah made a cold mushroom risotto|/pass"]))
    == reopening_at("her red accordion")
  expect asked_from(journal_of(["a fern today?|/turn|/pass today|a step"]))
    == reopening_at("a step")
  expect asked_from(journal_of(["a teapot|/turn|a teapot"])) == "Write one sentence about your day."
}

test "what only the earlier entry declined isn't declined in the new one" {
  book = journal_of(["/pass today|{finished}"])
  expect asked_from(book, ["a fern today"]).contains("“a fern”")
}

test "a pass on that prompt declines its quote for good, and its line in the new entry" {
  var book = journal_of([finished])
  expect asked_from(book, ["/pass"]) == "Write one sentence about your day."
  expect not asked_from(book, ["/pass", each("my accordion", "a fern for Sarah")]).contains("“")

  // The quote was from a second line, which says nothing about this entry's.
  expect asked_from(book, ["/pass", "a fern", "a gull"]).contains("“a gull”")

  book.add(Record { place: :no_entry, changes: after(["/pass"], book.begin_from(0)).changes })
  expect asked_from(book) == reopening_at("an old waltz")
  expect is_quoted(book, "a fern for Sarah")
}

test "that prompt's own words avoid a declined subject" {
  expect asked_from(journal_of([finished, "/pass his prison sentence"]))
    == "“her red accordion”. And what else?"
}

// Returns the title of each entry after these sittings, or "" if it has none.
fn titles_of(sittings: [Str]) -> List<Text> {
  book = journal_of(sittings)
  List.filled_by(book.entries.size, at => book.title(at)?.text else "")
}

test "an entry is listed by its heading, and its title if it has one" {
  book = journal_of([finished, "an old waltz", "Oh well."])
  expect book.listing(0) == "Entry 1, 2027-01-04: “an old waltz”"
  expect book.listing(1) == "Entry 2, 2027-01-04, unfinished: “an old waltz”"
  expect book.listing(2) == "Entry 3, 2027-01-04, unfinished"
}

test "the title is from the earliest line with something to quote, even on the way back" {
  expect titles_of(["Oh well.|a fern|a gull"]) == ["a fern"]
  expect titles_of(["Oh well.|Me too.|/turn|Oh well.|a gull"]) == ["a gull"]
  expect titles_of(["Oh well.|/turn|Me too."]) == [""]
}

test "a line that's declined in its entry gives no title" {
  expect titles_of(["a teapot|/pass|a fern"]) == ["a fern"]
  expect titles_of(["I don't want to talk about my father.|a fern"]) == ["a fern"]
  expect titles_of(["I can't go there anymore|a fern"]) == ["a fern"]
  expect titles_of(["Sarah ate cold egg sandwiches|/pass|a harp for Sarah|a fern"]) == ["a fern"]
  expect titles_of(["a teapot|/pass"]) == [""]
}

test "nor does one that's declined throughout the journal, before or since" {
  refusal = each("/pass my father", "Oh well.|I can't talk about my father", "my father|/pass")
  titles = titles_of(["Dad's boots|a fern", refusal, "a harp for Dad|a gull"])
  expect titles.filter(title => not title.is_empty()) == ["a fern", "a gull"]
}

test "what only one entry declined can be the title of another" {
  expect titles_of(["After the funeral we ate cold egg sandwiches.|/pass", "the funeral"])
    == ["", "the funeral"]
  expect titles_of(["/pass today|a fern today|a gull", "a fern today"]) == ["a gull", "a fern"]
}

test "a title is what the guide quoted in its question after that line" (draft: Draft) {
  earlier = each("", "Oh well.|", "I don't want to talk about the trombone|")
  typed = "{earlier}{Act.write(draft).typing().keys}"
  asked = after(typed.split('|').list()).prompt()
  expect titles_of(["{typed}|a harp"]) == [asked.quotes[0].text]
}
