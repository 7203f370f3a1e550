import time { Date }
import ./changes { Change, Line, Pass }
import ./journal { Place }

const date = Date { year: 2027, month: 1, day: 4 }

fn line(text: Str) -> Change { :line(Line { text, question: "" }) }

fn pass(subject: Str) -> Change { :pass(Pass { question: "", subject, quotes: [] }) }

fn file_of(records: [Record]) -> List<u8> {
  var file = copy header.bytes, previous: u32 = 0
  for record in records {
    (text, checksum) = line_for(record, previous)
    file.extend(text)
    previous = checksum
  }

  file
}

fn sample() -> List<Record> {
  [
    Record { place: :no_entry, changes: [pass("my father")] },
    Record { place: :new_entry(date), changes: [pass("my father"), line("a teapot")] },
    Record { place: :new_entry(date), changes: [line("a \"café\"")] },
    Record { place: :entry(1), changes: [line("a fern"), :turn] },
    Record { place: :entry(1), changes: [line("a frond")] },
    Record { place: :entry(1), changes: [line("two cups")] },
  ]
}

test "entries are put together from their records, whatever came between" {
  entries = read(file_of(sample())).journal.entries
  expect entries.size == 2
  expect entries[0].text(1)
    == "Entry 1, 2027-01-04\n╭ a teapot\n│ ╭ a fern\n│ ╰ a frond\n╰ two cups"
  expect entries[1].text(2) == "Entry 2, 2027-01-04, unfinished\n╭ a \"café\""
}

test "any line reads back unchanged" (text: Text) {
  file = file_of([Record { place: :new_entry(date), changes: [line(text)] }])
  expect read(file).journal.entries[0].sitting.circle.lines == [text]
}

test "an empty file is an empty journal, and so is a header that was cut short" {
  file =
    each(copy header.bytes[..each(0..header.size)], List.filled(header.size - each(0, 1), u8(0)))
  expect read(file) == Contents { journal: Journal.new(), end: End {} }
}

test "a save that's cut short at any byte, or has zeros from any byte, loses only itself" {
  count = each(0..sample().size)
  before = file_of(sample()[..count])
  whole = file_of(sample()[..count + 1])
  expect read(before).end.size == before.size
  for size in before.size..whole.size {
    expect read(whole[..size]) == read(before)
    expect read(concat([whole[..size], List.filled(whole.size - size, u8(0))])) == read(before)
    if size > before.size {
      zeros = List.filled(size - before.size, u8(0))
      expect read(concat([before, zeros, whole[size..whole.size - 1]])) == read(before)
    }
  }
}

test "another kind of file isn't taken for a journal" {
  text =
    each("\n", "W", "Writing in a Circle\n", "╭ a teapot\n", "\{}", "\u{0}", "\u{0}".repeat(4096))
  expect read(text) fails Unreadable.not_a_journal
}

test "a changed byte is noticed in any whole line" {
  whole = file_of(sample())
  for at in header.size..whole.size - 1 {
    var file = copy whole
    file[at] ^= 1
    expect read(file) fails Unreadable.damaged(1 + whole[..at].count(byte => byte == '\n'))
  }
}

test "a line that's missing is noticed" {
  var lines = file_of(sample()).utf8_lossy().lines().map(text => "{text}\n")
  at = each(1..lines.size - 1)
  _ = lines.remove(at)
  expect read(lines.join("")) fails Unreadable.damaged(at + 1)
}

test "a record that no sitting could have saved is damage" {
  record = each(
    Record { place: :no_entry, changes: [line("a gull")] },
    Record { place: :new_entry(date), changes: [] },
    Record { place: :new_entry(date), changes: [:turn] },
    Record { place: :entry(each(0, 1, 3)), changes: [line("a gull")] },
    Record { place: :entry(2), changes: [:turn, :turn] },
  )
  expect read(file_of(sample() + [record])) fails Unreadable.damaged(8)
}

// What `--read` prints.
const printed = "Entry 1, 2027-01-04, unfinished\n╭ a teapot\n"

// Returns all that adding, removing or changing a character at `at` can make of a line.
fn slips(text: Str, at: Size) -> List<Text> {
  chars = text.char_list()
  (before, after) = (Text.from_chars(chars[..at]), Text.from_chars(chars[at..]))
  past = Text.from_chars(chars[min(at + 1, chars.size)..])
  ["", " ", "\t", "\r", "\n", "\u{0}", "0", "A", "x", "\"", "}", "╭", "\u{feff}"]
    .flat_map(typed => ["{before}{typed}{after}", "{before}{typed}{past}"].list())
    .filter(slipped => slipped.trim_chars("\n") != text)
}

test "any slip within any saved line is named, whatever comes after it" {
  set_time_limit(120s)
  lines = file_of(sample()[..3]).utf8_lossy().lines().map(text => "{text}")
  number = each(1..=lines.size)
  before = lines[..number - 1].map(text => "{text}\n").join("")
  after = lines[number..].map(text => "{text}\n").join("") + each("", printed, "0123abcd \{")
  for at in 0..=lines[number - 1].char_count() {
    for slipped in slips(lines[number - 1], at) {
      // A blank line is no damage, so the first that's damaged is the one below it.
      first = if number > 1 and slipped.starts_with("\n") { number + 1 } else { number }
      expect read("{before}{slipped}\n{after}") fails Unreadable.damaged(first)
    }
  }
}

test "a saved line that's run into what's beside it is noticed" {
  (earlier, whole) = (file_of(sample()[..5]), file_of(sample()))
  (row, number) = each((printed.trim_end(), 8), ("╭ ", 7))
  expect read(concat([earlier, row, whole[earlier.size..]])) fails Unreadable.damaged(number)
  expect read(concat([whole[..whole.size - 1], each(" ", "}", "╭")])) fails Unreadable.damaged(7)
}
