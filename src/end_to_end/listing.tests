// The table of contents that --list prints.
import server/scenarios { read_file, write_file }
import ../main { with_tool }
import ./helpers { contents_text, expect_failure, greeting, quotes_in, sit }

test "a journal with no entries lists nothing" with scenarios {
  with_tool(() => {
    if each(false, true) { write_file("circles", "") } else { _ = sit("", ["/pass my father"]) }
    expect contents_text() == ""
  })
}

test "listing leaves a torn save as it is" with scenarios {
  with_tool(() => {
    _ = sit("--date 2027-01-04", ["a teapot"])
    torn = "{read_file("circles") else ""}0123abcd \{\"pla"
    write_file("circles", torn)
    expect contents_text() == "Entry 1, 2027-01-04, unfinished: “a teapot”\n"
    expect read_file("circles") == torn
  })
}

test "an entry that began from another has a title in its own words" with scenarios {
  with_tool(() => {
    _ = sit("--date 2027-01-04", ["a teapot", "/turn", "a cup"])
    expect quotes_in(sit("--from 1 --date 2027-01-05", ["Oh well."])) == ["a teapot"]
    expect contents_text() == "Entry 1, 2027-01-04: “a teapot”\nEntry 2, 2027-01-05, unfinished\n"
  })
}

test "a prompt and a title keep a denial across a sign or a list" with scenarios {
  with_tool(() => {
    (line, quote) = each(
      ("I'm not 100% happy.", "not 100% happy"),
      ("I'm not sad/lonely.", "not sad/lonely"),
      ("I'm not sad, or lonely.", "not sad, or lonely"),
      ("I was not sad, lonely or frightened.", "not sad, lonely or frightened"),
      ("I'm not sad, just tired.", "tired"),
    )
    expect quotes_in(sit("--date 2027-02-01", [line, "/stop"])) == [quote]
    expect contents_text() == "Entry 1, 2027-02-01, unfinished: “{quote}”\n"
  })
}

test "a table of contents, word for word" with scenarios {
  with_tool(() => {
    swim_at_porthcurno()
    open_with_nothing_to_quote()
    write_nothing_to_quote()
    expect contents_text() == """
      Entry 1, 2027-02-01: “Porthcurno”
      Entry 2, 2027-02-03, unfinished: “the weir”
      Entry 3, 2027-01-30, unfinished

      """

    find_words_on_the_way_back()
    expect contents_text() == """
      Entry 1, 2027-02-01: “Porthcurno”
      Entry 2, 2027-02-03, unfinished: “the weir”
      Entry 3, 2027-01-30: “never opened the brown envelope”

      """

    expect_failure("--journal circles --list --read", 2, "--list")
    expect_failure("--journal nowhere --list", 1, "nowhere")
    expect read_file("nowhere") is none
  })
}

fn swim_at_porthcurno() {
  printed = sit("--date 2027-02-01", [
    "We swam at Porthcurno before breakfast.",
    "The water was bottle green.",
    "/turn",
    "I can still taste salt.",
    "My towel is drying on the gate.",
  ])
  expect printed == greeting + """
    Write one sentence about your day.

    What's the first thing you see when you say “Porthcurno”?

    You wrote “The water was bottle green”. Who else does that touch?

    Here the circle turns.

    Turn “The water was bottle green” over. What haven't you said about it?

    One last stroke. Here is “Porthcurno”, after “The water was bottle green”. What's true of today now?

    ╭ We swam at Porthcurno before breakfast.
    │ ╭ The water was bottle green.
    │ ╰ I can still taste salt.
    ╰ My towel is drying on the gate.

    ────────────────────────────────────────
    What changed
      Where you had “Porthcurno”, you now have “the gate”.
    Where the circle remains open
      At “The water was bottle green”, which you didn't name again. Another circle could start there.

    """
}

fn open_with_nothing_to_quote() {
  printed = sit("--date 2027-02-03", ["Me too.", "A heron stood in the weir.", "/stop"])
  expect printed == greeting + """
    Write one sentence about your day.

    What's the sky doing?

    Where have you met something like “the weir” before?

    ╭ Me too.
    │ ╭ A heron stood in the weir.

    ────────────────────────────────────────
    What changed
      It's too soon to tell.
    Where the circle remains open
      This entry is unfinished, with 2 lines still to come back to.

    """
}

fn write_nothing_to_quote() {
  printed = sit("--date 2027-01-30", ["Oh well.", "/stop"])
  expect printed == greeting + """
    Write one sentence about your day.

    Name a place you passed today. What was going on there?

    ╭ Oh well.

    ────────────────────────────────────────
    What changed
      It's too soon to tell.
    Where the circle remains open
      This entry is unfinished, with 1 line still to come back to.

    """
}

fn find_words_on_the_way_back() {
  printed = sit("--resume 3", ["/turn", "I never opened the brown envelope."])
  expect printed == greeting + """
    Entry 3, 2027-01-30, unfinished
    ╭ Oh well.

    Name a place you passed today. What was going on there?

    Here the circle turns.

    What would you like to keep?

    ╭ Oh well.
    ╰ I never opened the brown envelope.

    ────────────────────────────────────────
    What changed
      You wrote 1 line on the way back, and only you can say.
    Where the circle remains open
      At “never opened the brown envelope”, which only came up on the way back. Another circle could start there.

    """
}
