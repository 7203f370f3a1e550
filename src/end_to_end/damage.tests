// A journal's file that's missing or damaged, or has something else in it.
import server/scenarios { read_file, run_command, write_file }
import ../main { with_tool }
import ../writer { Act }
import ./helpers { contents_text, entry_in, expect_failure, journal_text, sit, transcript }

test "a file that's missing, isn't a journal or is damaged is named, and left alone"
    with scenarios {
  with_tool(() => {
    option = each("--read", "--list", "--resume 1", "--from 1")
    expect_failure("--journal circles {option}", 1, "circles")
    expect_failure("--journal nowhere/circles", 1, "nowhere/circles")

    _ = sit("", ["a teapot", "a fern"])
    saved = read_file("circles") else panic("there's no journal")
    command = "--journal circles {each("", option)}"
    write_file("circles", saved.replace("a fern", "a gull"))
    expect_failure(command, 1, "circles: line 3 of the journal is damaged")
    write_file("circles", transcript(["a teapot"]))
    expect_failure(command, 1, "circles: it isn't a journal")
  })
}

test "a file of pages isn't a journal" with scenarios {
  with_tool(() => {
    pages = """

      ╭ Its bellows smelled of camphor.
      ╰ I could write to Leeds and ask for it.

      ────────────────────────────────────────
      What changed
        Where you had “Its bellows”, you now have “Leeds”.
      Where the circle remains open
        At “Its bellows”, which you didn't name again. Another circle could start there.

      """
    write_file("pages.txt", pages)
    expect_failure("--journal pages.txt", 1, "pages.txt")
    expect read_file("pages.txt") == pages
  })
}

test "damage at the start of a saved line is named by every command" with scenarios {
  with_tool(() => {
    _ = sit("", ["A heron stood in the weir.", "/pass my father"])
    saved = read_file("circles") else panic("there's no journal")
    [header, first, last] = saved.lines() else panic("there aren't two records")
    (lines, number) = each(
      ("{first}\n {last}", 3),
      ("{first}\n{last[1..]}", 3),
      (" {first}\n {last}", 2),
      ("{first[1..]}", 2),
    )
    write_file("circles", "{header}\n{lines}\n")
    option = each("", "--read", "--list", "--resume 1", "--from 1")
    expect_failure("--journal circles {option}", 1, "line {number} of the journal is damaged")
  })
}

test "a page that's sent to the journal's own file does it no harm" with scenarios {
  with_tool(() => {
    printed = sit("", ["a teapot"])
    write_file("circles", "{read_file("circles") else ""}{printed}")
    _ = sit("", ["a gull"])
    expect entry_in(journal_text()) == ["╭ a teapot", "╭ a gull"]
  })
}

test "nothing that the guide prints does harm at the end of a journal" (acts: [Act; 6])
    with scenarios {
  set_time_limit(120s)
  with_tool(() => {
    _ = sit("", ["a teapot"])
    pasted = (read_file("circles") else panic("there's no journal")).lines()[1]
    output = sit("", [pasted] + acts.map(act => act.typing().keys).map(keys => keys[..]))
      + journal_text()
      + contents_text()
      + run_command("--help").stdout
      + run_command("--journal nowhere --list").stderr
    before = journal_text()
    write_file("circles", "{read_file("circles") else ""}{output}")
    expect journal_text() == before
    _ = sit("--date 2027-01-04", ["a gull"])
    expect journal_text() == "{before}\nEntry 3, 2027-01-04, unfinished\n╭ a gull\n"
  })
}
