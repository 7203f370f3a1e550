import ./circle { circle_of }

fn remark_on(lines: [Str], declining: Str = "") -> Remark {
  var declined = Declined.new()
  declined.add_subject(declining)
  on(circle_of(lines), declined)
}

fn changed(first: Str, last: Str) -> Text { remark_on([first, "/turn", last]).changed.text() }

test "what changed compares a line with its partner" {
  expect changed("a teapot", "a gull") == "Where you had “a teapot”, you now have “a gull”."
  expect changed("a teapot", "the mended teapot") == "“a teapot” came back as “the mended teapot”."
  expect changed("a teapot", "A teapot") == "“a teapot” went out, and came back the same."
  expect changed("a teapot", "A teapot with her roses")
    == "You came back to “a teapot”, and brought “her roses”."
  expect changed("Toast, and an old waltz", "the toast")
    == "“an old waltz” stepped back, and “the toast” came forward."
}

test "a new note on the way back is remarked on, and an old one isn't" {
  expect changed("a teapot", "a gull tomorrow").ends_with(" The way back looks ahead.")
  expect changed("a teapot tomorrow", "a gull tomorrow").ends_with("“a gull”.")
}

fn open(lines: [Str]) -> Text { remark_on(lines).open.text() }

test "the circle is open at a question, a dropped image or a new one, in that order" {
  expect open(["Whose teapot?", "a fern", "/turn", "a gull", "a teapot"])
    .starts_with("At “teapot”, where")
  expect open(["a teapot", "a fern", "/turn", "a gull", "a teapot"])
    .starts_with("At “a fern”, which you")
  expect open(["a teapot", "a fern", "/turn", "a gull in the ferns", "a teapot"])
    .starts_with("At “a gull”, which only")
  expect open(["a teapot", "/turn", "a teapot"]).starts_with("Between your last line")
}

test "an unfinished entry is called unfinished" {
  expect open(["a", "b"]) == "This entry is unfinished, with 2 lines still to come back to."
  expect open(["a", "b", "/turn", "c"])
    == "This entry is unfinished, with 1 line still to come back to."
}

test "the remark passes over a declined subject" {
  remark = remark_on(["Whose teapot?", "a fern", "/turn", "a gull", "a cup"], declining: "teapots")
  expect remark.changed.text() == "Where you had “a fern”, you now have “a gull”."
  expect remark.open.text().starts_with("At “a fern”")
}

test "what changed is the same whatever a declined line says" (text: Text) {
  word = each(Note.all.flat_map(note => note.markers.words().map(marker => "{marker}")))
  lines = "a teapot\na gull\n/turn\n{each("@", "@\na fern", "a fern\n@")}".lines()
  plain = lines.map(line => line.replace("@", "the divorce"))
  wordy = lines.map(line => line.replace("@", "the divorce {word} {text}"))
  expect remark_on(wordy, declining: "divorce").changed.text()
    == remark_on(plain, declining: "divorce").changed.text()
}

expect changed("a teapot", "The US visa came.").ends_with("”.")

test "a word strikes its note, and a name that's spelled like it doesn't" {
  (word, name) = each(("us", "the US"), ("us", "my us visa"), ("we", "Mr We"), ("now", "NOW"))
  expect not changed("a teapot", "A fern for {word}").ends_with("”.")
  expect not changed("A teapot for {name}", "A fern for {word}").ends_with("”.")
  expect changed("a teapot", "A fern for {name}").ends_with("”.")
}
