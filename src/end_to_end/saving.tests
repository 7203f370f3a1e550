// Saving a sitting in a journal, whatever else is running and whatever fails.
import file_details
import tasks
import time
import server/scenarios {
  CommandResult, main_host, read_file, run_command, set_disk_fault, start_command, write_file,
}
import ../main { with_tool }
import ./helpers {
  contents_text, entry_in, exchange, expect_failure, journal_text, lines_in, rule, sit,
  start_sitting, transcript,
}

test "a sitting with a journal is like one without, and its entry can be read" with scenarios {
  with_tool(() => {
    lines = ["/pass", "a teapot", "No", "", "I can't discuss Dad", "/turn", "a frond", "two cups"]
    expect sit("--date 2027-01-05", lines) == transcript(lines)
    _ = sit("--date 2027-01-01", ["/pass money", "/turn"])
    _ = sit("--date 2027-01-04", ["a gull"])
    expect journal_text() == """
      Entry 1, 2027-01-05
      ╭ a teapot
      │ ╭ I can't discuss Dad
      │ ╰ a frond
      ╰ two cups

      Entry 2, 2027-01-04, unfinished
      ╭ a gull

      """
  })
}

test "a journal is private, even if it began as my own empty file" with scenarios {
  with_tool(() => {
    if each(false, true) {
      write_file("circles", "")
      expect journal_text() == ""
      _ = sit("", ["a teapot"])
    } else {
      _ = sit("", [])
    }

    expect main_host().run_function(() => file_details.metadata("circles", true)?.mode) == 0o600
  })
}

test "an entry has the local date of its first line" with scenarios {
  with_tool(() => {
    (rule_text, offset) = each(("EAST-14", 14h), ("WEST12", -12h))
    process = start_command("TZ={rule_text} --journal circles")
    _ = tasks.sleep(24h)
    began = main_host().run_function(() => Clock.now()) + offset
    _ = exchange(process, "a teapot")
    _ = tasks.sleep(24h)
    _ = exchange(process, "a fern")
    expect journal_text().starts_with("Entry 1, {time.date(began)}, unfinished\n")
  })
}

test "a second sitting is refused while the first goes on, but --read and --list work"
    with scenarios {
  with_tool(() => {
    first = start_sitting("--date 2027-01-04")
    expect_failure("--journal circles", 1, "circles: another sitting is using it")
    _ = exchange(first, "a teapot")
    expect_failure("--journal circles", 1, "circles: another sitting is using it")
    expect_failure("--journal circles --resume 1", 1, "circles: another sitting is using it")
    expect journal_text() == "Entry 1, 2027-01-04, unfinished\n╭ a teapot\n"
    expect contents_text() == "Entry 1, 2027-01-04, unfinished: “a teapot”\n"

    first.signal(each(:kill, :int, :hup))
    expect first.wait_for_exit(1s) is not none
    _ = sit("", ["a gull"])
    expect entry_in(journal_text()) == ["╭ a teapot", "╭ a gull"]
  })
}

test "sittings that start together never mix their entries" with scenarios {
  with_tool(() => {
    names = ["teapot", "fern", "gull"]
    results = simulate(only: [], () => tasks.map_index(3, at => {
      run_command("--journal circles", input: "a {names[at]}\n/turn\nthe {names[at]}\n")
    }))

    entries = journal_text().split_text("\n\n").map(text => entry_in(text).join(" "))
    expect entries.size == results.count(result => result.exit_code == 0) and entries.size >= 1
    for at, result in results {
      if result.exit_code == 0 {
        expect entries.has("╭ a {names[at]} ╰ the {names[at]}")
      } else {
        expect result == CommandResult {
          exit_code: 1,
          stderr: "circle: circles: another sitting is using it\n",
        }
      }
    }
  })
}

test "if a save fails, the guide says so and prints the page" with scenarios {
  with_tool(() => {
    (reply, rows) =
      each(("a fern", "╭ a teapot\n│ ╭ a fern"), ("/pass", "╭ a teapot"), ("/turn", "╭ a teapot"))
    process = start_sitting("")
    _ = exchange(process, "a teapot")
    set_disk_fault(each(:full, :error))
    expect exchange(process, reply).starts_with("\n{rows}\n{rule}")
    expect process.wait_for_exit(1s) == 1
    expect process.stderr().contains("couldn't be saved: \"circles\"")

    set_disk_fault(:ok)
    _ = sit("", ["a gull"])
    expect entry_in(journal_text()) == ["╭ a teapot", "╭ a gull"]
  })
}

test "whatever fails, a line that got a response is in the journal, which still works"
    with scenarios {
  set_time_limit(120s)
  with_tool(() => {
    // The journal is new, or has an entry, or has a torn save after that entry.
    past = each(0..3)
    earlier: List<Text> = if past > 0 { ["a gull"] } else { [] }
    if past > 0 { _ = sit("", ["a gull"]) }
    if past > 1 {
      write_file("circles", "{read_file("circles") else ""}0123abcd \{\"pla")
    }

    typed: List<Text> = ["a teapot", "a fern"]
    result = simulate(() => run_command("--journal circles", input: typed.join("\n")))
    prompts = result.stdout.cut_text("╭").0
    answered = typed.count(line => prompts.contains("“{line}”"))
    if result.exit_code == 0 { expect answered == 2 }
    if each(false, true) { scenarios.power_loss() }

    _ = sit("", ["salt"])
    scenarios.power_loss()

    // The reply that was being saved may be there too.
    kept = lines_in(journal_text())
    expect [answered, answered + 1].any(
      count => kept == earlier + typed.first_items(count).list() + ["salt"]
    )
  })
}

test "Ctrl-C during a slow save doesn't lose the line" with scenarios {
  with_tool(() => {
    process = start_sitting("")
    set_disk_fault(:slow(500ms))
    _ = exchange(process, "a teapot")
    process.signal(:int)
    expect process.wait_for_exit(5s) == 130 and process.stderr() == ""
    expect entry_in(process.stdout()) == ["╭ a teapot"]
      and entry_in(journal_text()) == ["╭ a teapot"]
  })
}

test "a journal that's removed during a sitting isn't taken for saved" with scenarios {
  with_tool(() => {
    process = start_sitting("")
    _ = exchange(process, "a teapot")
    scenarios.remove_file("circles")
    expect entry_in(exchange(process, "a fern")) == ["╭ a teapot", "│ ╭ a fern"]
    expect process.wait_for_exit(1s) == 1
  })
}
