fn best(line: Str, earlier: Str = "") -> Text? {
  phrase = try most_distinctive(line, Set.of(stems_in(earlier)))
  line[phrase.start..phrase.end]
}

fn kind(line: Str) -> Kind? { most_distinctive(line, Set())?.kind }

test "the particular wins over the ordinary" {
  expect best("After work I found a cracked blue teapot in the car.") == "a cracked blue teapot"
  expect best("The whole day had the smell of wet wool.") == "the smell of wet wool"
  expect best("I wore my father’s watch to the meeting.") == "my father’s watch"
  expect best("Had lunch with Dr. Okafor today") == "Dr. Okafor"
}

test "a new image wins over one that has been seen" {
  line = "The copper kettle stood by a fern."
  expect best(line) == "The copper kettle"
  expect best(line, earlier: "I polished copper kettles") == "a fern"
}

test "a phrase keeps the word that denies it" {
  expect best("I was not very happy") == "I was not very happy"
  expect best("I didn't call my sister.") == "didn't call my sister"
  expect best("Nothing much happened today.") == "Nothing much happened"
  expect best("I have no regrets") == "no regrets"
  expect best("I did not, but the heron did") == "the heron"
}

test "a bare description is quoted with its statement" {
  expect best("Today was long and work was stressful.") == "work was stressful"
  expect best("He looks less smug now") == "He looks less smug"
  expect best("He looks less smug now", earlier: "a smug pigeon") == "He looks less smug"
  expect kind("I feel so tired") == :feeling
}

test "a line with no image gives a verb, or nothing" {
  expect best("And then I cried.") == "I cried"
  expect best("It snowed.") == "It snowed"
  expect best("It is what it is.") is none
  expect best("… 🌧") is none
}

test "a phrase has the kind of its main word" {
  expect kind("I saw my little sister") == :person
  expect kind("the smell of the harbour") == :sensation
  expect kind("my sister's kitchen") == :place
  expect kind("I rang Priya") == :name
  expect kind("I watched TV") == :thing
}

expect stems_in("It was Dad's, and the lilies were too") == ["father", "lil"]

test "every phrase is a part of its line" (pieces: List<Text>, picks: List<u8>) {
  stock = ["the", "of", "not", "kettle", "I", "ran", "never", "Dr.", ",", "was", "one", "it"]
  line = (picks.map(pick => "{stock[Int(pick) % stock.size]}") + pieces).join(" ")
  for phrase in candidates(line, Set()) {
    expect line.slice(phrase.start, phrase.end) is some(text) and not text.is_empty()
  }
}

expect best("I ate an M&S sandwich.") == "M&S sandwich"
expect best("It was -5 degrees.") == "-5 degrees"

test "a term with a sign in it is quoted whole or not at all" {
  term = each(
    "B&Q",
    "1/2",
    "24/7",
    "£400",
    "-$3.50",
    "−5°",
    ".5",
    "90%",
    "C++",
    "#metoo",
    "bo@example.org",
    "U.S.A",
    "2+2=5",
  )
  line =
    "{each("", "The ", "I saw ", "It was (")}{term}{each("", ".", " cake", ", sadly", ") again")}"
  start = line.find_bytes(term) else panic("the term is in the line")
  end = start + term.size
  for phrase in candidates(line, Set()) {
    expect not (start < phrase.start < end) and not (start < phrase.end < end)
  }
}

test "a mark between phrases isn't quoted" {
  expect best(
    "So{each("...", "--", " - ", "—", ". ", ".", ": ")}Priya{each(".", "...", "--", "-", "!", ".I did")}"
  ) == "Priya"
}

expect best("I was not, honestly, happy.") == "not, honestly, happy"
expect best("I am not “happy”.") is none

test "no mark inside a clause lets a word be quoted without its denial" {
  denial = each("was not", "wasn't", "was never")
  rest = each(
    ", honestly, happy",
    ", in truth, happy",
    " very, very happy",
    "... happy",
    "—happy",
    " - happy",
    " (yet) happy",
    " \"happy\"",
    " exactly “happy”",
    " 'happy'",
    " *happy*",
  )
  line = "I {denial}{rest}."
  for phrase in candidates(line, Set()) {
    quote = line[phrase.start..phrase.end]
    expect not quote.contains("happy") or quote.contains(denial.trim_prefix("was "))
    expect not quote.char_list().any(char => char is '"' | '“' | '”' | '(' | ')' | '*')
  }
}

test "a denial doesn't reach into the next thought" {
  expect best(
    "{each("No,", "I did not.", "Never!", "It was not warm,", "I can't sleep;")} the heronry"
  ) == "the heronry"
}

fn quotes_of(line: Str) -> List<Text> {
  candidates(line, Set()).map(phrase => "{line[phrase.start..phrase.end]}")
}

fn each_denial() -> Str {
  each("not", "never", "wasn't", "no", "hardly", "without", "neither")
}

// Tests that each phrase which has a word from just after the denial has a denial too.
fn keeps_denial(denial: Str, denied: Str) -> Bool {
  near = words.split(denied).first_items(4).map(word => word.plain)
  quotes_of("It was {denial} {denied}.").all(quote => {
    quoted = words.split(quote).map(word => word.plain)
    quoted.has(denial) or not near.has(quoted[quoted.size - 1])
  })
}

test "a denial reaches across any sign" {
  sign = each("%", "/", "&", "+", "=", "°", "£", "#", "@", "~", "×", "‰", "℃", "½%", "★", "*", "\"")
  gap = each("{sign}", "{sign} ", " {sign}", " {sign} ")
  denied =
    each("100{gap}happy", "sad{gap}lonely", "very sad{gap}cold{gap}lonely", "sad -5{gap}warm")
  expect keeps_denial(each_denial(), denied)
}

test "a term is quoted with its denial, however many words it has" {
  expect best("I'm not sad/cold/wet/ill/lonely.") == "not sad/cold/wet/ill/lonely"
  expect best("I'm not really, 100% happy.") == "not really, 100% happy"
}

const list_items = [
  "sad",
  "lonely",
  "a frightened heron",
  "very cold",
  "at school",
  "sleep",
  "play the piano",
  "fish and chips",
  "100% happy",
  "Mum's cold cuts",
  "you",
  "feel guilty",
  "coffee without milk",
]

test "a denial reaches across the commas of any list that has or or nor" (
  picks: [u8; 4],
  length: u8,
) {
  start =
    picks[..1 + Int(length) % 4].map(pick => list_items[Int(pick) % list_items.size]).join(", ")
  line = "It was {each("not", "never", "hardly")} {start}{each(" or", ", or", ", nor")} ferns."
  split = words.split(line)
  denial = split[2]

  // "And" ends a denial, and "without" begins another.
  reach = split.find_where(word => word.plain is "and" | "without") else split.size
  for phrase in candidates(line, Set()) {
    for word in split[3..min(min(7, reach), split.size)] {
      if phrase.end == word.end { expect phrase.start <= denial.start }
    }
  }
}

test "a denial stops at any other comma, and after four words" {
  line = each(
    "I'm not sad, {each("", "just ", "only ")}lonely.",
    "I'm not sad, just lonely or cold.",
    "I'm not sad or cold, lonely.",
    "I'm not 100%, lonely.",
    "I'm not sad, lonely{each(".", ";", " -", ", but", " because")} tea or jam.",
    "I'm not sad, lonely, I want tea or jam.",
    "I'm not sad, lonely herons stand in the weir or the mill.",
    "I'm not sad, lonely herons flew or swam.",
    "No, lonely or cold.",
    "I'm not sad, cold, wet or lonely.",
  )
  expect quotes_of(line).any(quote => quote.trim_prefix("only ").starts_with("lonely"))
}

test "any signs, marks and lists leave every phrase a part of its line" (picks: List<u8>) {
  stock = [
    "not ", "nor ", " or ", "sad", "5", ", ", "%", "/", "-", ".", " ", "£", "\"", "(", "ran ",
  ]
  line = picks.map(pick => stock[Int(pick) % stock.size]).join("")
  expect quotes_of(line).all(quote => not quote.is_empty())
}
