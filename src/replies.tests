expect read("  Café,  then rain. ") == :line("Café,  then rain.")
expect read("/ was the only key that worked") == :line("/ was the only key that worked")
expect read(" /Turn ") == :turn
expect read("/pass") == :pass("")
expect read("/Pass my father") == :pass("my father")
expect read("I won't discuss Sam.") == :line_and_pass("I won't discuss Sam.", "sam")

expect read("Rain. I won't discuss Sam.")
  == :line_and_pass("Rain. I won't discuss Sam.", "rain, sam")

expect read("/undo") == :erase
expect read("/undo that line") == :erase
expect read("/pas my father") == :unknown_command
expect read("/trun") == :unknown_command
expect read(" \t\u{a0}") == :blank
expect read([0xff]) == :not_utf8

test "arrow keys and other controls are left out, and the words are kept" {
  expect read("rain\u{1b}[D\u{1b}[1;5C\u{1b}OA on\tglass\u{8}") == :line("rain on glass")
}

test "a line is never empty or unsafe to print" (typed: Text) {
  if read(typed) is :line(line) {
    expect not line.is_empty() and not line.char_list().any(char => char.is_unsafe_to_print())
  }
}

fn each_refusal() -> Text {
  unwilling = each("I don't want to", "I can’t", "Sorry, I'd really rather not", "Please don't")
  "{unwilling} {each("talk about", "go into", "mention")}"
}

test "a refusal that names nothing is only a pass, unless it may be about a place" {
  before = each("", "No. ", "Well, ", "Right now, ")
  after = each(".", " right now", " any more", " today, thank you.", ", okay?", ". Skip it.")
  refusal = each_refusal()
  line = "{before}{refusal} {each("it", "any of that", "them")}{after}"
  expected: Reply = if refusal == "I can’t go into" { :line_and_pass(line, "") } else { :pass("") }
  expect read(line) == expected
}

// Some of these have no noun, and some have only words that a bare refusal could have too.
test "a refusal with anything more in it is kept whole, wherever that stands" {
  more = each(
    "Mum",
    "the well",
    "the past",
    "tomorrow",
    "1998",
    "雨",
    "the talk",
    "the moment",
    "what he did to me",
    "it without her",
    "it's him again",
    "I'm okay",
  )
  refusal = each_refusal()
  line = each("{refusal} {more}.", "{more}, but {refusal} it", "{refusal} it. {more}")
  expect read(line) is :line_and_pass(kept, _) and kept == line
}

fn each_mark() -> Str {
  each(",", ".", ":", ";", "!", "?", "-", "—", "…", "=", "'", "“", "(", "\u{a0}")
}

test "no command is kept as a line, whatever mark follows it" (rest: Text) {
  command = each("/pass", "/turn", "/STOP", "/help", "/undo", "/trun")
  expect read("{command}{each_mark()} {rest}") is not :line(_) | :line_and_pass(_, _)
}

test "/pass declines all that follows it, whatever mark comes between" {
  expect read("{each("/pass", "/Pass")}{each_mark()}{each("", " ")}my father") is :pass(subject)
    and subject.ends_with("my father")
}

expect read("/r/gardening kept me up") == :line("/r/gardening kept me up")
expect read("/passport") == :unknown_command

expect read("\u{1b}Our dog died.") == :line("Our dog died.")

test "a stray Esc takes none of the writing with it" (before: Text, after: Text) {
  start = each("O", "Oh", "Only", "Our", "O'Neil", "O, ", "O2", "OK", "rain", "Rain", "1")
  (head, tail) = (keys.as_written(before), " " + keys.as_written(after))
  expect keys.as_written("{head}\u{1b}{start}{tail}") == keys.as_written("{head}{start}{tail}")
}

test "the keys that send Esc and O leave no trace" {
  expect read("ra\u{1b}O{each("A", "B", "C", "D", "F", "H", "P", "Q", "R", "S")}in")
    == :line("rain")
}
