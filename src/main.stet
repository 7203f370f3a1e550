// Writing in a Circle: reads the writer's lines, and prints the guide's prompts and the entry.
import cli
import io
import sockets
import system
import time { Date }
import zone
import ./journal { Number, Unavailable }
import ./journal_format { Unreadable }
import ./page
import ./replies
import ./saving { Calendar, NotSaved, Saver }
import ./session { Notice, Session }

// A journaling guide that leads you outward from one sentence, and back through your own images.
data Options {
  journal: cli.File?,  // save the sitting in this file
  date: Date?,         // give a new entry this date, in place of today's
  read: Bool,          // print every entry of the journal
  list: Bool,          // print each entry's number, date and title
  resume: Number?,     // go on with unfinished entry N
  from: Number?,       // begin a new entry where finished entry N remains open
}
  where journal is not none
      or (date is none and not read and not list and resume is none and from is none),
    "--date, --read, --list, --resume and --from need --journal",
    [read, list, resume is not none, from is not none].count(is_given => is_given) <= 1,
    "only one of --read, --list, --resume and --from can be given",
    date is none or (not read and not list and resume is none), "--date is only for a new entry"

Options is cli.Cli {
  journal as "--journal FILE",
  date as "--date YYYY-MM-DD",
  resume as "--resume N",
  from as "--from N"
}

// After `circle >> journal.txt`, the writer still has to see the guide, and the file should get
// only the page.
fn say(text: Str) {
  claim Console.print(t: text) called or io.print_error(text: text) called

  if Terminal.is_terminal(:input) and not Terminal.is_terminal(:output) {
    io.print_error(text)
  } else {
    Console.print(text)
  }
}

// `recap` is the entry so far, if it's being resumed.
fn converse(edit sitting: Session, edit saver: Saver?, recap: Text?) {
  // The guide goes on asking until the sitting is over, or the input ends or can't be read, or a
  // save fails.
  claim if succeeds { sitting.is_over() or last io.Reader.read_line returned none }
  claim if fails { io.Reader.read_line failed _ or Saver.save failed _ }

  // Each line that's typed is heard once, just as it was read, and nothing else is.
  claim before Session.hear(_, reply, _) {
    last io.Reader.read_line returned line and line is some(typed) and reply == replies.read(typed)
  }

  claim before Session.hear(_, _, _) {
    Session.hear.calls.size == io.Reader.read_line.calls.size - 1
  }

  claim before io.Reader.read_line(_, _) {
    Session.hear.calls.size == io.Reader.read_line.calls.size
  }

  claim after io.Reader.read_line(_, _) returned some(_) { Session.hear called }

  // With a journal, the guide says nothing until each reply that it has heard is saved.
  claim before Saver.save(_, _) { Saver.save.calls.size < Session.hear.calls.size }
  claim before say(_) {
    if (old saver) is not none {
      Saver.save.calls.size == Session.hear.calls.size and not (Saver.save failed _)
    }
  }

  // Whatever the guide has to say about a reply is shown, unless the reply couldn't be saved.
  claim after Session.hear(_, _, _) returned some(said) {
    say(text: "\n" + said.text()) called or Saver.save failed _
  }

  // What the writer sees before each line is the text of the latest prompt.
  claim before io.Reader.read_line(_, _) {
    last Session.prompt returned prompt
      and last say(text) returned _
      and text == "\n" + prompt.text()
  }

  var input = io.stdin()
  began = Clock.monotonic()
  say("Writing in a Circle\n\nTen quiet minutes, and nothing can be erased.")
  say(Notice.help.text())
  if recap is some(so_far) { say("\n{so_far}") }
  while not sitting.is_over() {
    say("\n{sitting.prompt().text()}")
    typed = input.read_line() else return
    answer = sitting.hear(replies.read(typed), Clock.monotonic() - began)
    if edit saver is some(to_journal) { to_journal.save(sitting) }
    if answer is some(notice) { say("\n{notice.text()}") }
  }
}

// Whatever ends the sitting, the writer gets what they've written.
fn hold(edit sitting: Session, edit saver: Saver?, recap: Text?) -> u8 {
  claim (old sitting.circle.lines).is_prefix_of(sitting.circle.lines)
  claim if not sitting.circle.lines.is_empty() {
    last Console.print(text) returned _ and text == page.text(sitting)
  }

  var exit_code: u8 = 0
  converse(edit sitting, edit saver, recap) catch e {
    match e {
      NotSaved(unsaved) =>
        exit_code = io.report(1, "circle: your last reply couldn't be saved: {unsaved.cause}")
      io.Error(unread) => if unread.reason is not :canceled {
        exit_code = io.report(1, "circle: {unread}")
      }
    }
  }

  if not sitting.circle.lines.is_empty() { Console.print(page.text(sitting)) }
  exit_code
}

fn run(take sitting: Session, take saver: Saver?, recap: Text? = none) -> u8 {
  (exit_code, received) =
    sockets.until_signal([:int, :term, :hup], 5s, () => hold(edit sitting, edit saver, recap))
  if received is some(signal) { Signals.exit_with_signal(signal) }
  exit_code
}

fn print_entries(path: Path) {
  for at, written in saving.read(path).entries {
    if at > 0 { Console.print("") }
    Console.print(written.text(at + 1))
  }
}

fn list_entries(path: Path) {
  claim never uses files except [files.read]

  // There's one row for each entry, in order, and nothing else.
  claim if succeeds {
    last saving.read(_) returned book and Console.print.calls.size == book.entries.size
  }

  claim before Console.print(row) {
    last saving.read(_) returned book and row == book.listing(Console.print.calls.size)
  }

  book = saving.read(path)
  for at in 0..book.entries.size { Console.print(book.listing(at)) }
}

fn run_with_journal(path: Path, options: Options) -> u8 {
  // Only a sitting opens the journal for writing.
  claim never uses files except [files.read, saving.open, run]
  claim if options.list { saving.open never called and run never called }

  if options.read {
    print_entries(path)
    return 0
  }

  if options.list {
    list_entries(path)
    return 0
  }

  if options.resume is some(number) {
    (book, log) = saving.open(path, create: false)
    at = book.find(number, is_finished: false)
    return run(book.resume(at), Saver.for_entry(log, book, at), book.entries[at].text(at + 1))
  }

  calendar: Calendar = if options.date is some(date) {
    :given(date)
  } else {
    :local(zone.local(system.time_zone()))
  }

  (book, log) = saving.open(path, create: options.from is none)
  sitting = if options.from is some(number) {
    book.begin_from(book.find(number, is_finished: true))
  } else {
    book.begin()
  }

  run(sitting, Saver.for_new_entry(log, book, calendar))
}

fn main() -> u8 {
  options = cli.read<Options>("circle") catch e { return cli.report(e) }
  file = options.journal else return run(Session.new(), none)
  run_with_journal(file.path(), options) catch e {
    match e {
      io.Error(error) if error.reason is :busy =>
        io.report(1, "circle: {file}: another sitting is using it")
      io.Error(error) => io.report(1, "circle: {error}")
      Unreadable(problem) => io.report(1, "circle: {file}: {problem}")
      Unavailable(problem) => io.report(1, "circle: {file}: {problem}")
      zone.UnknownZone(unknown) => io.report(2, "circle: {unknown}")
    }
  }
}
