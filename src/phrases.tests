pub fn best(line: Str, earlier: Str = "") -> Text? {
  phrase = try most_distinctive(line, Set.of(stems_in(earlier)))
  line[phrase.start..phrase.end]
}

pub fn all_in(line: Str) -> List<Phrase> { candidates(line, Set()) }

pub fn quotes_of(line: Str) -> List<Text> {
  all_in(line).map(phrase => "{line[phrase.start..phrase.end]}")
}

fn kind(line: Str) -> Kind? { most_distinctive(line, Set())?.kind }

test "the particular wins over the ordinary" {
  expect best("After work I found a cracked blue teapot in the car.") == "a cracked blue teapot"
  expect best("The whole day had the smell of wet wool.") == "the smell of wet wool"
  expect best("I wore my father’s watch to the meeting.") == "my father’s watch"
  expect best("Had lunch with Dr. Okafor today") == "Dr. Okafor"
}

test "a new image wins over one that has been seen" {
  line = "The copper kettle stood by a fern."
  expect best(line) == "The copper kettle"
  expect best(line, earlier: "I polished copper kettles") == "a fern"
}

test "of two equal phrases the later wins, even if both reach back across a list to one denial" {
  expect best("ferns or gulls") == "gulls"
  expect best("never ferns, or gulls") == "never ferns, or gulls"
}

test "a bare description is quoted with its statement" {
  expect best("Today was long and work was stressful.") == "work was stressful"
  expect best("He looks less smug now") == "He looks less smug"
  expect best("He looks less smug now", earlier: "a smug pigeon") == "He looks less smug"
  expect kind("I feel so tired") == :feeling
}

test "a line with no image gives a verb, or nothing" {
  expect best("And then I cried.") == "I cried"
  expect best("It snowed.") == "It snowed"
  expect best("It is what it is.") is none
  expect best("… 🌧") is none
}

test "a phrase has the kind of its main word" {
  expect kind("I saw my little sister") == :person
  expect kind("the smell of the harbour") == :sensation
  expect kind("my sister's kitchen") == :place
  expect kind("I rang Priya") == :name
  expect kind("I watched TV") == :thing
}

expect stems_in("It was Dad's, and the lilies were too") == ["father", "lil"]

test "every phrase is a part of its line" (pieces: List<Text>, picks: List<u8>) {
  stock = ["the", "of", "not", "kettle", "I", "ran", "never", "Dr.", ",", "was", "one", "it"]
  line = (picks.map(pick => "{stock[Int(pick) % stock.size]}") + pieces).join(" ")
  for phrase in all_in(line) {
    expect line.slice(phrase.start, phrase.end) is some(text) and not text.is_empty()
  }
}

test "any signs, marks and lists leave every phrase a part of its line" (picks: List<u8>) {
  stock = [
    "not ", "nor ", " or ", "sad", "5", ", ", "%", "/", "-", ".", " ", "£", "\"", "(", "ran ",
  ]
  line = picks.map(pick => stock[Int(pick) % stock.size]).join("")
  expect quotes_of(line).all(quote => not quote.is_empty())
}

expect best("I ate an M&S sandwich.") == "M&S sandwich"
expect best("It was -5 degrees.") == "-5 degrees"

test "a term with a sign in it is quoted whole or not at all" {
  term = each(
    "B&Q",
    "1/2",
    "24/7",
    "£400",
    "-$3.50",
    "−5°",
    ".5",
    "90%",
    "C++",
    "#metoo",
    "bo@example.org",
    "U.S.A",
    "2+2=5",
  )
  line =
    "{each("", "The ", "I saw ", "It was (")}{term}{each("", ".", " cake", ", sadly", ") again")}"
  start = line.find_bytes(term) else panic("the term is in the line")
  end = start + term.size
  for phrase in all_in(line) {
    expect not (start < phrase.start < end) and not (start < phrase.end < end)
  }
}

test "a mark between phrases isn't quoted" {
  expect best(
    "So{each("...", "--", " - ", "—", ". ", ".", ": ")}Priya{each(".", "...", "--", "-", "!", ".I did")}"
  ) == "Priya"
}
