// Helpers for the tests that run the whole program. A journal is always the file `circles`.
import tasks
import server/scenarios { HostProcess, read_file, run_command, start_command }

// Returns all that the program prints for these lines.
pub fn transcript(lines: [Str]) -> Text {
  result = run_command("", input: lines.join("\n"))
  expect result.exit_code == 0 and result.stderr == ""
  result.stdout
}

// Returns all that the program prints after its first prompt.
pub fn after_opening(lines: [Str]) -> Text {
  printed = transcript(lines)
  printed.cut_text("Write one sentence about your day.\n\n").1 else panic("there was no opening")
}

// Types a line, and returns all that the program prints in answer.
pub fn exchange(process: HostProcess, line: Str) -> Text {
  seen = process.stdout().size
  process.type_text("{line}\n")
  _ = tasks.sleep(100ms)
  process.stdout()[seen..]
}

// Holds a sitting with the journal, and returns all that the program prints.
pub fn sit(options: Str, lines: [Str]) -> Text {
  result = run_command("--journal circles {options}", input: lines.join("\n"))
  expect result.exit_code == 0 and result.stderr == ""
  result.stdout
}

// Starts a sitting with the journal, and waits for its first prompt.
pub fn start_sitting(options: Str) -> HostProcess {
  process = start_command("--journal circles {options}")
  _ = tasks.sleep(100ms)
  process
}

pub fn journal_text() -> Text { sit("--read", []) }

pub fn contents_text() -> Text { sit("--list", []) }

// The command prints only a message that has these words, and leaves the journal as it was.
pub fn expect_failure(arguments: Str, exit_code: Int, words: Str) {
  before = read_file("circles")
  result = run_command(arguments, input: "a gull\n")
  expect result.exit_code == exit_code and result.stdout == "" and result.stderr.contains(words)
  expect read_file("circles") == before
}

pub const greeting = """
  Writing in a Circle

  Ten quiet minutes, and nothing can be erased.
  Answer each question in one line.
    /pass  leaves a subject alone for good, as does /pass SUBJECT
    /turn  starts the way back now
    /stop  ends early, and prints what you have


  """

pub const rule: Text = "\n{"─".repeat(40)}\n"

pub fn entry_in(printed: Str) -> List<Str> {
  printed.lines().filter(row => ["╭", "│", "╰"].any(mark => row.starts_with(mark)))
}

pub fn lines_in(printed: Str) -> List<Text> {
  entry_in(printed).map(row => {
    var rest = row
    while rest.strip_prefix("│ ") is some(inner) { rest = inner }
    "{rest["╭ ".size..]}"
  })
}

pub fn quotes_in(said: Str) -> List<Str> {
  said.split_text("“")[1..].map(piece => piece.cut_text("”").0)
}
