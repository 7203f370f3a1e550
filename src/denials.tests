// A denial's reach is tested by the quotes that it leads to.
import ./phrases { all_in, best, quotes_of }

test "a phrase keeps the word that denies it" {
  expect best("I was not very happy") == "I was not very happy"
  expect best("I didn't call my sister.") == "didn't call my sister"
  expect best("Nothing much happened today.") == "Nothing much happened"
  expect best("I have no regrets") == "no regrets"
  expect best("I did not, but the heron did") == "the heron"
}

expect best("I was not, honestly, happy.") == "not, honestly, happy"
expect best("I am not “happy”.") is none

test "no mark inside a clause lets a word be quoted without its denial" {
  denial = each("was not", "wasn't", "was never")
  rest = each(
    ", honestly, happy",
    ", in truth, happy",
    " very, very happy",
    "... happy",
    "—happy",
    " - happy",
    " (yet) happy",
    " \"happy\"",
    " exactly “happy”",
    " 'happy'",
    " *happy*",
  )
  line = "I {denial}{rest}."
  for phrase in all_in(line) {
    quote = line[phrase.start..phrase.end]
    expect not quote.contains("happy") or quote.contains(denial.trim_prefix("was "))
    expect not quote.char_list().any(char => char is '"' | '“' | '”' | '(' | ')' | '*')
  }
}

test "a denial doesn't reach into the next thought" {
  expect best(
    "{each("No,", "I did not.", "Never!", "It was not warm,", "I can't sleep;")} the heronry"
  ) == "the heronry"
}

fn each_denial() -> Str {
  each("not", "never", "wasn't", "no", "hardly", "without", "neither")
}

// Tests that each phrase which has a word from just after the denial has a denial too.
fn keeps_denial(denial: Str, denied: Str) -> Bool {
  near = words.split(denied).first_items(4).map(word => word.plain)
  quotes_of("It was {denial} {denied}.").all(quote => {
    quoted = words.split(quote).map(word => word.plain)
    quoted.has(denial) or not near.has(quoted[quoted.size - 1])
  })
}

test "a denial reaches across any sign" {
  sign = each("%", "/", "&", "+", "=", "°", "£", "#", "@", "~", "×", "‰", "℃", "½%", "★", "*", "\"")
  gap = each("{sign}", "{sign} ", " {sign}", " {sign} ")
  denied =
    each("100{gap}happy", "sad{gap}lonely", "very sad{gap}cold{gap}lonely", "sad -5{gap}warm")
  expect keeps_denial(each_denial(), denied)
}

test "a term is quoted with its denial, however many words it has" {
  expect best("I'm not sad/cold/wet/ill/lonely.") == "not sad/cold/wet/ill/lonely"
  expect best("I'm not really, 100% happy.") == "not really, 100% happy"
}

const list_items = [
  "sad",
  "lonely",
  "a frightened heron",
  "very cold",
  "at school",
  "sleep",
  "play the piano",
  "fish and chips",
  "100% happy",
  "Mum's cold cuts",
  "you",
  "feel guilty",
  "coffee without milk",
]

test "a denial reaches across the commas of any list that has or or nor" (
  picks: [u8; 4],
  length: u8,
) {
  start =
    picks[..1 + Int(length) % 4].map(pick => list_items[Int(pick) % list_items.size]).join(", ")
  line = "It was {each("not", "never", "hardly")} {start}{each(" or", ", or", ", nor")} ferns."
  split = words.split(line)
  denial = split[2]

  // "And" ends a denial, and "without" begins another.
  reach = split.find_where(word => word.plain is "and" | "without") else split.size
  for phrase in all_in(line) {
    for word in split[3..min(min(7, reach), split.size)] {
      if phrase.end == word.end { expect phrase.start <= denial.start }
    }
  }
}

test "a denial stops at any other comma, and after four words" {
  line = each(
    "I'm not sad, {each("", "just ", "only ")}lonely.",
    "I'm not sad, just lonely or cold.",
    "I'm not sad or cold, lonely.",
    "I'm not 100%, lonely.",
    "I'm not sad, lonely{each(".", ";", " -", ", but", " because")} tea or jam.",
    "I'm not sad, lonely, I want tea or jam.",
    "I'm not sad, lonely herons stand in the weir or the mill.",
    "I'm not sad, lonely herons flew or swam.",
    "No, lonely or cold.",
    "I'm not sad, cold, wet or lonely.",
  )
  expect quotes_of(line).any(quote => quote.trim_prefix("only ").starts_with("lonely"))
}
