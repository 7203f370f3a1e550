// A sitting with no journal: its commands, its turn, and the ways that it can end.
import tasks
import server/scenarios { becomes_true, start_command }
import ../main { with_tool }
import ./helpers { entry_in, greeting, transcript }

test "the entry is printed when the circle closes, without commands or blanks" with scenarios {
  with_tool(() => {
    printed = transcript(["/turn", "a", "", "b", "/undo", "/turn", "c", "/turn", "d", "too late"])
    expect entry_in(printed) == ["╭ a", "│ ╭ b", "│ ╰ c", "╰ d"]
    expect printed.contains("Nothing is erased here.")
  })
}

test "a line that isn't UTF-8 is asked for again, and doesn't end the sitting" with scenarios {
  with_tool(() => {
    process = start_command("")
    process.type_bytes(concat(["a teapot\ncaf", [0xe9], "\n/turn\na café\n"]))
    expect process.wait_for_exit(1s) == 0
    expect process.stdout().contains("That line wasn't readable as UTF-8.")
    expect entry_in(process.stdout()) == ["╭ a teapot", "╰ a café"]
  })
}

test "a slow writer is turned at half time, and is never cut off" with scenarios {
  with_tool(() => {
    process = start_command("")
    process.type_text("a teapot\n")
    expect becomes_true(1s, () => process.stdout().contains("“a teapot”"))

    _ = tasks.sleep(5m)
    process.type_text("a fern\n")
    expect becomes_true(1s, () => process.stdout().contains("Half of the ten minutes has gone."))

    _ = tasks.sleep(20m)
    process.type_text("a frond\ntwo cups\n")
    expect process.wait_for_exit(1s) == 0
    expect entry_in(process.stdout()) == ["╭ a teapot", "│ ╭ a fern", "│ ╰ a frond", "╰ two cups"]
  })
}

test "a writer who leaves early gets what they wrote" with scenarios {
  with_tool(() => {
    expect entry_in(transcript(["a", "b"])) == ["╭ a", "│ ╭ b"]
    expect entry_in(transcript(["a", "b", "/turn", "c", "/stop", "d"])) == ["╭ a", "│ ╭ b", "│ ╰ c"]
    expect entry_in(transcript([])).is_empty()
  })
}

test "Ctrl-C prints what has been written" with scenarios {
  with_tool(() => {
    process = start_command("", has_terminal: true)
    process.type_text("a teapot\r")
    expect becomes_true(1s, () => process.stdout().contains("“a teapot”"))

    process.signal(:int)
    expect process.wait_for_exit(1s) == 130
    expect entry_in(process.stdout()) == ["╭ a teapot"]
    expect process.stdout().contains("This entry is unfinished")
  })
}

test "when the output goes to a file, the prompts stay on the terminal" with scenarios {
  with_tool(() => {
    process = start_command("", has_piped_output: true, has_terminal: true)
    process.type_text("a teapot\r/turn\ra teapot\r")
    expect process.wait_for_exit(1s) == 0
    expect process.terminal_output().contains("Write one sentence about your day.")
    expect process.stdout() == """

      ╭ a teapot
      ╰ a teapot

      ────────────────────────────────────────
      What changed
        “a teapot” went out, and came back the same.
      Where the circle remains open
        Between your last line and your first, where the brush lifts.

      """
  })
}

test "a reply that adds nothing gets a notice, and the same question again" with scenarios {
  with_tool(() => {
    printed = transcript([
      "/turn",
      "",
      "A kestrel hung over the bypass.",
      "/undo",
      "/trun",
      "/help",
      "/turn",
      "/turn",
      "/quit",
      "Too late.",
    ])
    expect printed == greeting + """
      Write one sentence about your day.

      Write one sentence first, so that there's something to come back to.

      Write one sentence about your day.

      Take your time. A few words are enough.

      Write one sentence about your day.

      Start from “A kestrel”, and let your eye wander. Where does it land?

      Nothing is erased here. Let it stand, and write on from it.

      Start from “A kestrel”, and let your eye wander. Where does it land?

      That isn't a command, so it hasn't gone into your entry. /help lists them.

      Start from “A kestrel”, and let your eye wander. Where does it land?

      Answer each question in one line.
        /pass  leaves a subject alone for good, as does /pass SUBJECT
        /turn  starts the way back now
        /stop  ends early, and prints what you have

      Start from “A kestrel”, and let your eye wander. Where does it land?

      Here the circle turns.

      Turn “A kestrel” over. What haven't you said about it?

      You're already on the way back.

      Turn “A kestrel” over. What haven't you said about it?

      ╭ A kestrel hung over the bypass.

      ────────────────────────────────────────
      What changed
        It's too soon to tell.
      Where the circle remains open
        This entry is unfinished, with 1 line still to come back to.

      """
  })
}

test "the circle turns at a line that repeats the first image" with scenarios {
  with_tool(() => {
    printed = transcript([
      "I mended the copper kettle.",
      "Steam clouded the window.",
      "My aunt had a kettle too.",
      "She whistled in the pantry.",
      "I wiped the window.",
      "The old kettle sings.",
    ])
    expect printed == greeting + """
      Write one sentence about your day.

      Stay with “the copper kettle”. What else could you see from there?

      Where have you met something like “the window” before?

      You've begun to curve back on your own. Here the circle turns.

      Stay a moment with “My aunt”. What's on the other side of it?

      Come back to “the window”, bringing “the pantry” with you. What looks different?

      You began with “the copper kettle”, and went as far as “My aunt”. How would you say your first sentence now?

      ╭ I mended the copper kettle.
      │ ╭ Steam clouded the window.
      │ │ ╭ My aunt had a kettle too.
      │ │ ╰ She whistled in the pantry.
      │ ╰ I wiped the window.
      ╰ The old kettle sings.

      ────────────────────────────────────────
      What changed
        “the copper kettle” came back as “The old kettle sings”.
      Where the circle remains open
        At “My aunt”, which you didn't name again. Another circle could start there.

      """
  })
}

test "the circle turns at the sixth line, and stays open at a question" with scenarios {
  with_tool(() => {
    printed = transcript([
      "I spent £400 on the boiler.",
      "I ate an M&S sandwich.",
      "I'm not 100% happy.",
      "I'm not sad, just tired.",
      "Who left the gate open?",
      "A fox crossed the allotment.",
      "The fox had a torn ear.",
      "I shut the gate.",
      "I slept on the sofa.",
      "Dr. Patel rang.",
      "There were crumbs in my pocket.",
      "We'll be warm tomorrow.",
    ])
    expect printed == greeting + """
      Write one sentence about your day.

      Stay with “the boiler”. What else could you see from there?

      Where have you met something like “M&S sandwich” before?

      You wrote “not 100% happy”. Whose face have you seen that on?

      You wrote “tired”. Where were you, another time that was true?

      Who else, a long way from you, knows about “the gate open”?

      You've come a long way out. Here the circle turns.

      Stay a moment with “the allotment”. What's on the other side of it?

      Come back to “the gate open”, bringing “a torn ear” with you. What looks different?

      Here is “tired” again. Set “the gate” beside it. What do they share?

      You wrote “not 100% happy” before you'd thought of “the sofa”. What would you add now?

      Come back to “M&S sandwich”, bringing “Dr. Patel” with you. What looks different?

      You began with “the boiler”, and went as far as “the allotment”. How would you say your first sentence now?

      ╭ I spent £400 on the boiler.
      │ ╭ I ate an M&S sandwich.
      │ │ ╭ I'm not 100% happy.
      │ │ │ ╭ I'm not sad, just tired.
      │ │ │ │ ╭ Who left the gate open?
      │ │ │ │ │ ╭ A fox crossed the allotment.
      │ │ │ │ │ ╰ The fox had a torn ear.
      │ │ │ │ ╰ I shut the gate.
      │ │ │ ╰ I slept on the sofa.
      │ │ ╰ Dr. Patel rang.
      │ ╰ There were crumbs in my pocket.
      ╰ We'll be warm tomorrow.

      ────────────────────────────────────────
      What changed
        Where you had “the boiler”, you now have “warm”. The way back speaks of more than one of you.
      Where the circle remains open
        At “the gate open”, where you asked a question.

      """
  })
}
