fn texts(line: Str) -> List<Text> { split(line).map(word => line[word.start..word.end]) }

expect texts("Zoë’s half-moon, at 6:15--'late'.") == ["Zoë’s", "half-moon", "at", "6:15", "late"]
expect texts("cafe\u{301} 🌧 …") == ["cafe\u{301}"]
expect split("DON’T")[0].plain == "don't"

expect split("Dr. Rao came, my parents' dog too").map(word => word.is_joined)
  == [false, true, true, false, true, true, true]

test "the forms of a word share a stem" {
  forms = each(
    "father fathers father's dad dad's dads",
    "glass glasses",
    "bus buses",
    "worry worries worried worrying",
    "run runs running",
    "divorce divorced",
    "diagnosis diagnosed",
    "die dies died dying death deaths funeral",
    "meeting meetings",
    "cry cries cried crying",
  )
  for form in forms.words() { expect stems(form) == stems(forms.cut(' ').0) }
}

expect stems("ex-husband").has(stems("husbands")[0])
expect stems("father") != stems("mother")

test "words are in order, and never overlap" (line: Text) {
  var end = 0
  for word in split(line) {
    expect end <= word.start < word.end <= line.size
    expect line.is_boundary(word.start) and line.is_boundary(word.end)
    end = word.end
  }
}

// The claim about a bare refusal relies on this, as it speaks only of the words that were found.
test "no letter or digit falls between the words" (pieces: List<Text>, picks: List<u8>) {
  stock = ["no", "Mum", " ", "-", "'", "’", ".", ",", ":", "6", "é", "雨", "💔"]
  line = (picks.map(pick => "{stock[Int(pick) % stock.size]}") + pieces).join("")
  expect letters_of(texts(line).join("")) == letters_of(line)
}

fn letters_of(text: Str) -> List<Char> {
  text.char_list().filter(char => unicode.is_letter(char) or unicode.is_digit(char))
}

fn share_a_stem(first: Str, second: Str) -> Bool {
  Set.of(stems_of(first)).has_any(Set.of(stems_of(second)))
}

fn stems_of(line: Str) -> List<Text> { split(line).flat_map(word => stems(word.plain)) }

// Makes up a word, from letters that include those of the endings.
fn word_of(picks: [u8]) -> Text {
  letters = "sauinlxg"
  picks.map(pick => "{Char(letters[Int(pick) % letters.size])}").join("")
}

test "any word shares a stem with its plural" (start: [u8; 2], rest: List<u8>) {
  word = word_of(start) + word_of(rest.first_items(4)) + each("", "s", "us", "ss", "x")
  ending = if word.ends_with("s") or word.ends_with("x") { "es" } else { "s" }
  expect share_a_stem(word, word + ending)
}

test "any word is the same with a short verb, and with any apostrophe" (picks: [u8; 4]) {
  word = word_of(picks)
  apostrophe = each("'", "’", "‘", "ʼ", "´", "`")
  expect stems_of("{word}{apostrophe}{each("s", "ll", "d", "ve", "re", "d've")}") == stems_of(word)
  expect split("don{apostrophe}t").map(found => found.plain) == ["don't"]
}

test "any word is the same without its accent or its hyphen" (first: [u8; 3], second: [u8; 3]) {
  (start, end) = (word_of(first), word_of(second))
  (marked, plain) = each(("é", "e"), ("Ë", "e"), ("n\u{303}", "n"), ("-", ""))
  expect share_a_stem("{start}{marked}{end}", "{start}{plain}{end}")
}

test "every word starts with a letter or a digit" (pieces: List<Text>) {
  line = pieces.join(each("❤\u{fe0f}", " \u{301}", "#\u{fe0f}\u{20e3}", ""))
  for word in texts(line) {
    expect not letters_of(unicode.first_graphemes(word, 1)).is_empty()
  }
}
