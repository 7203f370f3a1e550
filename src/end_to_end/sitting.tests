// A sitting with no journal: its commands, its turn, and the ways that it can end.
import tasks
import server/scenarios { becomes_true, start_command }
import ../main { with_tool }
import ./helpers { entry_in, transcript }

test "the entry is printed when the circle closes, without commands or blanks" with scenarios {
  with_tool(() => {
    printed = transcript(["/turn", "a", "", "b", "/undo", "/turn", "c", "/turn", "d", "too late"])
    expect entry_in(printed) == ["╭ a", "│ ╭ b", "│ ╰ c", "╰ d"]
    expect printed.contains("Nothing is erased here.")
  })
}

test "a line that isn't UTF-8 is asked for again, and doesn't end the sitting" with scenarios {
  with_tool(() => {
    process = start_command("")
    process.type_bytes(concat(["a teapot\ncaf", [0xe9], "\n/turn\na café\n"]))
    expect process.wait_for_exit(1s) == 0
    expect process.stdout().contains("That line wasn't readable as UTF-8.")
    expect entry_in(process.stdout()) == ["╭ a teapot", "╰ a café"]
  })
}

test "a slow writer is turned at half time, and is never cut off" with scenarios {
  with_tool(() => {
    process = start_command("")
    process.type_text("a teapot\n")
    expect becomes_true(1s, () => process.stdout().contains("“a teapot”"))

    _ = tasks.sleep(5m)
    process.type_text("a fern\n")
    expect becomes_true(1s, () => process.stdout().contains("Half of the ten minutes has gone."))

    _ = tasks.sleep(20m)
    process.type_text("a frond\ntwo cups\n")
    expect process.wait_for_exit(1s) == 0
    expect entry_in(process.stdout()) == ["╭ a teapot", "│ ╭ a fern", "│ ╰ a frond", "╰ two cups"]
  })
}

test "a writer who leaves early gets what they wrote" with scenarios {
  with_tool(() => {
    expect entry_in(transcript(["a", "b"])) == ["╭ a", "│ ╭ b"]
    expect entry_in(transcript(["a", "b", "/turn", "c", "/stop", "d"])) == ["╭ a", "│ ╭ b", "│ ╰ c"]
    expect entry_in(transcript([])).is_empty()
  })
}

test "Ctrl-C prints what has been written" with scenarios {
  with_tool(() => {
    process = start_command("", has_terminal: true)
    process.type_text("a teapot\r")
    expect becomes_true(1s, () => process.stdout().contains("“a teapot”"))

    process.signal(:int)
    expect process.wait_for_exit(1s) == 130
    expect entry_in(process.stdout()) == ["╭ a teapot"]
    expect process.stdout().contains("This entry is unfinished")
  })
}

test "when the output goes to a file, the prompts stay on the terminal" with scenarios {
  with_tool(() => {
    process = start_command("", has_piped_output: true, has_terminal: true)
    process.type_text("a teapot\r/turn\ra teapot\r")
    expect process.wait_for_exit(1s) == 0
    expect process.terminal_output().contains("Write one sentence about your day.")
    expect process.stdout() == """

      ╭ a teapot
      ╰ a teapot

      ────────────────────────────────────────
      What changed
        “a teapot” went out, and came back the same.
      Where the circle remains open
        Between your last line and your first, where the brush lifts.

      """
  })
}
