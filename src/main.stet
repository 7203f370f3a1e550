// Writing in a Circle: reads the writer's lines, and prints the guide's prompts and the entry.
import cli
import io
import ./entry
import ./remark
import ./replies
import ./session { Notice, Session }

// A journaling guide that leads you outward from one sentence, and back through your own images.
data Options {}

Options is cli.Cli

fn converse(edit sitting: Session) {
  var input = io.stdin()
  began = Clock.monotonic()
  Console.print("Writing in a Circle\n\nTen quiet minutes, and nothing can be erased.")
  Console.print(Notice.help.text())
  while not sitting.is_over() {
    Console.print("\n{sitting.prompt().text()}")
    typed = input.read_line() else return
    if sitting.hear(replies.read(typed), Clock.monotonic() - began) is some(notice) {
      Console.print("\n{notice.text()}")
    }
  }
}

// The remark is set apart below a rule, so that it can't be taken for the writer's words.
fn page(sitting: Session) -> Text {
  said = remark.on(sitting.circle, sitting.declined)
  """

    {entry.rows(sitting.circle).join("\n")}

    {"─".repeat(40)}
    What changed
      {said.changed.text()}
    Where the circle remains open
      {said.open.text()}
    """
}

fn main() -> u8 {
  _ = cli.read<Options>("circle") catch e { return cli.report(e) }
  var sitting = Session.new(), exit_code: u8 = 0

  // Whatever ends the sitting, the writer gets what they've written.
  converse(edit sitting) catch e { exit_code = io.report(1, "circle: {e}") }
  if not sitting.circle.lines.is_empty() { Console.print(page(sitting)) }

  exit_code
}
