// How a journal is laid out in its file: a header, and then a line for each record. That has a
// checksum, a space and the record as JSON. The checksum covers all the records so far, so a line
// that's gone missing is noticed too. Whatever follows the last newline is a save that was cut
// short.
import crc
import json
import ./journal { Journal, Record }

// Any start of this is taken for a save that was cut short, so it opens with a rare character.
pub const header = "◯ Writing in a Circle, journal 1\n"

const checksum_size = 8

// Every record goes on in this way from its checksum, and has this nowhere else.
const after_checksum = ` {"place":`

// Where the last whole line ends, and the last checksum. The size is 0 until there's a whole
// header.
pub data End { size: Size = 0, checksum: u32 = 0 }

pub data Contents { journal: Journal, end: End }

pub type Unreadable = not_a_journal | damaged(line_number: Int)

pub Unreadable is Shown {
  fn text(self) -> LogLine {
    match self {
      :not_a_journal => "it isn't a journal"
      :damaged(line_number) => "line {line_number} of the journal is damaged"
    }
  }
}

// Returns the line that saves a record after one with this checksum, and its own checksum.
pub fn line_for(record: Record, previous: u32) -> (Text, u32) {
  encoded = json.encode(record)
  checksum = crc.crc32(previous, encoded)
  ("{checksum.hex(checksum_size)} {encoded}\n", checksum)
}

pub fn read(file: [u8]) -> Contents {
  var contents = Contents { journal: Journal.new(), end: End {} }
  if not file.starts_with(header) {
    if is_torn_header(file) { return contents }
    if file.contains(after_checksum) { fail Unreadable.damaged(1) }
    fail Unreadable.not_a_journal
  }

  contents.end.size = header.size
  var line_number = 1
  while file[contents.end.size..].cut('\n') is (line, some(rest)) {
    line_number += 1
    contents.end.size = file.size - rest.size
    if is_stray(line, contents.end.checksum) and not is_split_checksum(line, rest) { continue }

    (record, checksum) =
      record_in(line, contents.end.checksum) else fail Unreadable.damaged(line_number)
    contents.journal.add(record) catch _ { fail Unreadable.damaged(line_number) }
    contents.end.checksum = checksum
  }

  if has_changed_newline(file[contents.end.size..], contents.end.checksum) {
    fail Unreadable.damaged(line_number + 1)
  }

  contents
}

// The header is saved by itself, and then its newline. A power cut can leave zeros for either.
fn is_torn_header(file: [u8]) -> Bool {
  if not (header.size - 1 <= file.size <= header.size) { return header.bytes.starts_with(file) }
  for at, byte in file {
    if byte != 0 and byte != header[at] { return false }
  }

  true
}

// After `--journal circles >> circles`, the file has the guide's output in it, which mustn't shut
// the writer out. A record has signs all along it that the guide never prints, except in the rows
// of an entry. Those can say anything, so only its checksum shows a record that has run into one.
fn is_stray(line: [u8], previous: u32) -> Bool {
  if ["╭ ", "│ ", "╰ "].any(mark => line.starts_with(mark)) {
    at = line.find_last_bytes(after_checksum) else return true
    return at < checksum_size or record_in(line[at - checksum_size..], previous) is none
  }

  has_checksum = line.size >= checksum_size and is_hex(line[..checksum_size])
  not has_checksum and not line.contains(`{"`) and not line.ends_with("]}")
}

// Tests for the start of a record, which a newline has parted from the rest.
fn is_split_checksum(line: [u8], rest: [u8]) -> Bool {
  is_hex(line) and rest.first_items(checksum_size + after_checksum.size).contains(after_checksum)
}

fn is_hex(digits: [u8]) -> Bool { digits.parse_digits(16) is not none }

// A save that's cut short leaves at most its record, and perhaps a zero for the newline.
fn has_changed_newline(tail: [u8], previous: u32) -> Bool {
  text = tail.utf8() else return false
  var record = "{text}"
  record.pop() is some(last) and last != '\u{0}' and record_in(record, previous) is not none
}

fn record_in(line: [u8], previous: u32) -> (Record, u32)? {
  (stated, some(encoded)) = line.cut(' ') else return none
  checksum = crc.crc32(previous, encoded)
  if stated != checksum.hex(checksum_size).bytes { return none }
  record = json.decode_saved<Record>(encoded) catch _ { return none }
  (record, checksum)
}
