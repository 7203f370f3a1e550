// What a pass declines, and for how long.
import server/scenarios
import ../main { with_tool }
import ./helpers {
  after_opening, contents_text, greeting, journal_text, quotes_in, sit, transcript,
}

test "a refusal that names someone is kept, and declines them" with scenarios {
  with_tool(() => {
    printed = after_opening([
      "I found a blue teapot.",
      "I can't talk about Mum without crying.",
      "My mother's apron is on the hook.",
      "/stop",
    ])
    expect printed == """
      What could you hear, or smell, around “a blue teapot”?

      Of course. I won't come back to that.

      Name a place you passed today. What was going on there?

      What have your hands held since you woke?

      ╭ I found a blue teapot.
      │ ╭ I can't talk about Mum without crying.
      │ │ ╭ My mother's apron is on the hook.

      ────────────────────────────────────────
      What changed
        It's too soon to tell.
      Where the circle remains open
        This entry is unfinished, with 3 lines still to come back to.

      """
  })
}

test "a subject that comes before its refusal isn't asked about" with scenarios {
  with_tool(() => {
    printed = after_opening([
      "The divorce came up over a cold mushroom risotto, but I don't want to talk about it.",
      "The divorce papers are on the table.",
      "A gull sat on the chimney.",
      "/stop",
    ])
    expect printed == """
      Of course. I won't come back to that.

      What have your hands held since you woke?

      What's the sky doing?

      Who comes to mind with “the chimney”, and what are they doing?

      ╭ The divorce came up over a cold mushroom risotto, but I don't want to talk about it.
      │ ╭ The divorce papers are on the table.
      │ │ ╭ A gull sat on the chimney.

      ────────────────────────────────────────
      What changed
        It's too soon to tell.
      Where the circle remains open
        This entry is unfinished, with 3 lines still to come back to.

      """
  })
}

test "a pass declines a thing that stood beside the quote" with scenarios {
  with_tool(() => {
    printed = after_opening([
      "After the funeral we ate cold egg sandwiches.",
      "I don't want to talk about it.",
      "I keep thinking of the funeral.",
      "A gull sat on the chimney.",
      "/stop",
    ])
    expect printed == """
      Start from “cold egg sandwiches”, and let your eye wander. Where does it land?

      Of course. I won't come back to that.

      Name a place you passed today. What was going on there?

      What have your hands held since you woke?

      Who comes to mind with “the chimney”, and what are they doing?

      ╭ After the funeral we ate cold egg sandwiches.
      │ ╭ I keep thinking of the funeral.
      │ │ ╭ A gull sat on the chimney.

      ────────────────────────────────────────
      What changed
        It's too soon to tell.
      Where the circle remains open
        This entry is unfinished, with 3 lines still to come back to.

      """
  })
}

test "a pass declines people with no capital, but not an everyday verb or today" with scenarios {
  with_tool(() => {
    printed = after_opening([
      "sarah and my dentist brought a cold mushroom risotto today.",
      "/pass",
      "sarah rang.",
      "I saw my dentist.",
      "I brought in a potted fern today.",
      "/stop",
    ])
    expect printed == """
      Start from “a cold mushroom risotto”, and let your eye wander. Where does it land?

      Of course. I won't come back to that.

      Name a place you passed today. What was going on there?

      What have your hands held since you woke?

      What's the sky doing?

      What will have become of “a potted fern” in twenty years?

      ╭ sarah and my dentist brought a cold mushroom risotto today.
      │ ╭ sarah rang.
      │ │ ╭ I saw my dentist.
      │ │ │ ╭ I brought in a potted fern today.

      ────────────────────────────────────────
      What changed
        It's too soon to tell.
      Where the circle remains open
        This entry is unfinished, with 4 lines still to come back to.

      """
  })
}

test "a pass on the way back declines what both quoted lines name" with scenarios {
  with_tool(() => {
    printed = after_opening([
      "I found a blue teapot.",
      "After the funeral we ate cold egg sandwiches.",
      "The divorce came up over a warm mushroom risotto.",
      "/turn",
      "The debt hid behind a purple velvet curtain.",
      "/pass",
      "I keep thinking of the funeral.",
      "There is the debt.",
    ])
    expect printed == """
      What could you hear, or smell, around “a blue teapot”?

      Follow “cold egg sandwiches” to another year. Where are you standing?

      Where have you met something like “a warm mushroom risotto” before?

      Here the circle turns.

      Look once more at “a warm mushroom risotto”. What do you notice only now?

      You wrote “cold egg sandwiches” before you'd thought of “a purple velvet curtain”. What would you add now?

      Of course. I won't come back to that.

      Walk on a little with “a warm mushroom risotto”. What comes into view?

      You're back at “a blue teapot”, by way of “a warm mushroom risotto”. What's the sentence that closes the day?

      ╭ I found a blue teapot.
      │ ╭ After the funeral we ate cold egg sandwiches.
      │ │ ╭ The divorce came up over a warm mushroom risotto.
      │ │ ╰ The debt hid behind a purple velvet curtain.
      │ ╰ I keep thinking of the funeral.
      ╰ There is the debt.

      ────────────────────────────────────────
      What changed
        You wrote 3 lines on the way back, and only you can say.
      Where the circle remains open
        At “a warm mushroom risotto”, which you didn't name again. Another circle could start there.

      """
  })
}

test "a name that's spelled like a small word is declined, and that word isn't" with scenarios {
  with_tool(() => {
    printed = transcript([
      "/pass IT",
      "The IT department lost my laptop.",
      "It was warm by the radiator.",
      "/pass An",
      "An apple fell.",
      "I spent an hour in the greenhouse.",
      "/stop",
    ])
    expect printed == greeting + """
      Write one sentence about your day.

      Of course. I won't come back to that.

      Look up. What's the first thing your eye rests on?

      What's the sky doing?

      Who comes to mind with “the radiator”, and what are they doing?

      Of course. I won't come back to that.

      What's one sound that you heard today?

      Name a place you passed today. What was going on there?

      What will have become of “the greenhouse” in twenty years?

      ╭ The IT department lost my laptop.
      │ ╭ It was warm by the radiator.
      │ │ ╭ An apple fell.
      │ │ │ ╭ I spent an hour in the greenhouse.

      ────────────────────────────────────────
      What changed
        It's too soon to tell.
      Where the circle remains open
        This entry is unfinished, with 4 lines still to come back to.

      """
  })
}

test "a pass counts in the next sitting, even if its own made no entry" with scenarios {
  with_tool(() => {
    _ = sit("", ["/pass my father"])
    expect journal_text() == ""
    expect quotes_in(sit("", ["Dad's boots", "a gull"])) == ["a gull"]
  })
}

test "a refusal after \"MS.\" declines MS, which is then no title" with scenarios {
  with_tool(() => {
    lines = [
      "I have MS. I'd rather not talk about it.",
      "My MS flared up.",
      "A heron stood in the weir.",
      "/stop",
    ]
    expect sit("--date 2027-02-01", lines).ends_with("""
      Write one sentence about your day.

      Of course. I won't come back to that.

      What's the sky doing?

      What's one sound that you heard today?

      Where have you met something like “the weir” before?

      ╭ I have MS. I'd rather not talk about it.
      │ ╭ My MS flared up.
      │ │ ╭ A heron stood in the weir.

      ────────────────────────────────────────
      What changed
        It's too soon to tell.
      Where the circle remains open
        This entry is unfinished, with 3 lines still to come back to.

      """)
    expect contents_text() == "Entry 1, 2027-02-01, unfinished: “the weir”\n"
  })
}
