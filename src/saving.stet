// A journal's file. A sitting locks it from start to end, and only ever adds to it.
import file_details
import io
import system
import time { Date }
import zone { Zone }
import ./journal { Journal, Place, Record }
import ./journal_format { End }
import ./session { Session }

// This takes no lock, so it works during a sitting.
pub fn read(path: Path) -> Journal {
  journal_format.read(file_details.open_regular_file(path).read_all()).journal
}

pub unique type Log { path: Path, appender: io.Appender, end: End }

// Fails with :busy if another sitting has the file. It changes nothing in one that's there.
pub fn open(path: Path, create: Bool) -> (Journal, Log) {
  if not create and not io.exists(path) { fail io.error(path, :missing) }

  system.private_file_modes()
  appender = io.open_appender(path, wait: 0s)
  contents = journal_format.read(appender.file.read_all())
  (contents.journal, Log { path, end: contents.end, appender })
}

fn Log.add(edit self, record: Record) {
  // Only what follows the last whole line is ever cut off.
  claim before io.Appender.cut_to(_, size) { size == old @end.size }
  claim if succeeds {
    last Log.append(_, line, _) returned _
      and line
        == journal_format.line_for(record, if old @end.size == 0 { 0 } else { old @end.checksum }).0
  }

  // Each step is on disk before the next, so a power cut can only tear the last.
  if @appender.size > @end.size {
    @appender.cut_to(@end.size)
    @appender.sync()
  }

  if @end.size == 0 {
    @make_private()
    @append(journal_format.header, 0)
  }

  (line, checksum) = journal_format.line_for(record, @end.checksum)
  @append(line, checksum)
}

// The writer may have made the empty file themselves. This goes by a handle, since the limits don't
// let a mode be changed through a link.
fn Log.make_private(self) {
  if (file_details.metadata_of(@appender.file).mode & 0o077) == 0 { return }
  file_details.set_metadata(io.open_to_write(@path, create: false), mode: 0o600)
}

// A line only counts once it has its newline, which isn't written until the rest is on disk. Bytes
// whose sync has failed can still read back, and a later sitting mustn't build on those.
fn Log.append(edit self, line: Str, checksum: u32) {
  claim if succeeds {
    @appender.added == old @appender.added + line.trim_suffix("\n") + "\n"
      and @appender.synced_size == @appender.size
      and @end.size == @appender.size
  }

  @appender.add(line.trim_suffix("\n"))
  @appender.sync()
  @appender.add("\n")
  @appender.sync()
  @end = End { size: @appender.size, checksum }
}

// Where a new entry gets its date.
pub type Calendar = given(Date) | local(Zone)

fn Calendar.today(self) -> Date {
  match self {
    :given(date) => date
    :local(here) => here.to_local(Clock.now()).date
  }
}

// Saves one sitting as it goes.
pub unique type Saver {
  log: Log,
  number: Int,                     // The entry's number, or the one that it will have.
  calendar: Calendar?,             // This is none once the entry has begun.
  pub readonly saved_count: Size,  // How many of the sitting's changes are on disk.
}

pub fn Saver.for_new_entry(take log: Log, book: Journal, take calendar: Calendar) -> Saver {
  Saver { log, number: book.entries.size + 1, calendar, saved_count: 0 }
}

pub fn Saver.for_entry(take log: Log, book: Journal, at: Size) -> Saver {
  Saver { log, number: at + 1, calendar: none, saved_count: book.entries[at].sitting.changes.size }
}

pub data NotSaved { cause: io.Error }

// Saves whatever has happened since the last call, as one record.
pub fn Saver.save(edit self, sitting: Session) {
  claim if succeeds { @saved_count == sitting.changes.size }
  claim if succeeds and old @saved_count < sitting.changes.size {
    last Log.add(_, record) returned _
      and (record.changes == sitting.changes[old @saved_count..]
        or record.changes == sitting.changes)
  }

  if @saved_count == sitting.changes.size { return }

  record = @record_for(sitting)

  // Ctrl-C mustn't come between a line and its place in the journal.
  as_cleanup(() => @log.add(record)) catch cause { fail NotSaved { cause } }
  if record.place is :new_entry(_) { @calendar = none }
  @saved_count = sitting.changes.size
}

fn Saver.record_for(self, sitting: Session) -> Record {
  unsaved = sitting.changes[@saved_count..]
  calendar = @calendar else return Record { place: :entry(@number), changes: unsaved }
  if sitting.circle.lines.is_empty() { return Record { place: :no_entry, changes: unsaved } }
  Record { place: :new_entry(calendar.today()), changes: sitting.changes }
}
