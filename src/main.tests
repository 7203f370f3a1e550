// These tests run the real main on a simulated machine.
import tasks
import server/scenarios { becomes_true, run_command, start_command }

fn with_tool(scene: fn()) { scenarios.run(main, autostart: false, scene) }

// Returns all that the program prints for these lines.
fn transcript(lines: [Str]) -> Text {
  result = run_command("", input: lines.join("\n"))
  expect result.exit_code == 0 and result.stderr == ""
  result.stdout
}

fn entry_in(printed: Str) -> List<Str> {
  printed.lines().filter(row => ["╭", "│", "╰"].any(mark => row.starts_with(mark)))
}

test "the entry is printed when the circle closes, without commands or blanks" with scenarios {
  with_tool(() => {
    printed = transcript(["/turn", "a", "", "b", "/undo", "/turn", "c", "/turn", "d", "too late"])
    expect entry_in(printed) == ["╭ a", "│ ╭ b", "│ ╰ c", "╰ d"]
    expect printed.contains("Nothing is erased here.")
  })
}

test "a writer who leaves early gets what they wrote" with scenarios {
  with_tool(() => {
    expect entry_in(transcript(["a", "b"])) == ["╭ a", "│ ╭ b"]
    expect entry_in(transcript(["a", "b", "/turn", "c", "/stop", "d"])) == ["╭ a", "│ ╭ b", "│ ╰ c"]
    expect entry_in(transcript([])).is_empty()
  })
}

test "there are no options but --help" with scenarios {
  with_tool(() => {
    expect run_command("--help").stdout.contains("usage")
    expect run_command("file").exit_code == 2
  })
}

test "a slow writer is turned at half time, and is never cut off" with scenarios {
  with_tool(() => {
    process = start_command("")
    process.type_text("a teapot\n")
    expect becomes_true(1s, () => process.stdout().contains("“a teapot”"))

    _ = tasks.sleep(5m)
    process.type_text("a fern\n")
    expect becomes_true(1s, () => process.stdout().contains("Half of the ten minutes has gone."))

    _ = tasks.sleep(20m)
    process.type_text("a frond\ntwo cups\n")
    expect process.wait_for_exit(1s) == 0
    expect entry_in(process.stdout()) == ["╭ a teapot", "│ ╭ a fern", "│ ╰ a frond", "╰ two cups"]
  })
}
