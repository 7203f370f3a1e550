// How a journal is laid out in its file: a header, and then a line for each record. That has a
// checksum, a space and the record as JSON. The checksum covers all the records so far, so a line
// that's gone missing is noticed too. Whatever follows the last newline is a save that was cut
// short.
import crc
import json
import ./journal { Journal, Record }

// Any start of this is taken for a save that was cut short, so it opens with a rare character.
pub const header = "◯ Writing in a Circle, journal 1\n"

// Where the last whole line ends, and the last checksum. The size is 0 until there's a whole
// header.
pub data End { size: Size = 0, checksum: u32 = 0 }

pub data Contents { journal: Journal, end: End }

pub type Unreadable = not_a_journal | damaged(line_number: Int)

pub Unreadable is Shown {
  fn text(self) -> LogLine {
    match self {
      :not_a_journal => "it isn't a journal"
      :damaged(line_number) => "line {line_number} of the journal is damaged"
    }
  }
}

// Returns the line that saves a record after one with this checksum, and its own checksum.
pub fn line_for(record: Record, previous: u32) -> (Text, u32) {
  encoded = json.encode(record)
  checksum = crc.crc32(previous, encoded)
  ("{checksum.hex(8)} {encoded}\n", checksum)
}

pub fn read(file: [u8]) -> Contents {
  var contents = Contents { journal: Journal.new(), end: End {} }
  if not file.starts_with(header) {
    if is_torn_header(file) { return contents }
    fail Unreadable.not_a_journal
  }

  contents.end.size = header.size
  var line_number = 1
  while file[contents.end.size..].cut('\n') is (line, some(rest)) {
    line_number += 1
    contents.end.size = file.size - rest.size
    if is_stray(line) { continue }

    (record, checksum) =
      record_in(line, contents.end.checksum) else fail Unreadable.damaged(line_number)
    contents.journal.add(record) catch _ { fail Unreadable.damaged(line_number) }
    contents.end.checksum = checksum
  }

  contents
}

// The header is saved by itself, and then its newline. A power cut can leave zeros for either.
fn is_torn_header(file: [u8]) -> Bool {
  if not (header.size - 1 <= file.size <= header.size) { return header.bytes.starts_with(file) }
  for at, byte in file {
    if byte != 0 and byte != header[at] { return false }
  }

  true
}

// After `--journal circles >> circles`, the file has a page in it, which mustn't shut the writer
// out. A record has two signs, so that damage to one of them isn't taken for that.
fn is_stray(line: [u8]) -> Bool {
  has_checksum = line.size >= 8 and line[..8].parse_digits(16) is not none
  not has_checksum and not line[min(9, line.size)..].starts_with(`{"place":`)
}

fn record_in(line: [u8], previous: u32) -> (Record, u32)? {
  (stated, some(encoded)) = line.cut(' ') else return none
  checksum = crc.crc32(previous, encoded)
  if stated != checksum.hex(8).bytes { return none }
  record = json.decode_saved<Record>(encoded) catch _ { return none }
  (record, checksum)
}
