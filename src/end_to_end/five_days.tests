// One journal, through five days of sittings, with all that the program prints.
import server/scenarios
import ../main { with_tool }
import ./helpers { greeting, journal_text, sit }

test "five days of a journal, word for word" with scenarios {
  with_tool(() => {
    write_a_whole_entry()
    leave_an_entry_unfinished()
    meet_what_was_declined()
    resume_the_second_entry()
    begin_from_the_first()
    pass_on_where_it_was_open()
    expect journal_text() == """
      Entry 1, 2027-01-04
      ╭ I burned the toast while the radio played an old waltz.
      │ ╭ My grandmother hummed it by the window.
      │ │ ╭ I wish I had her red accordion.
      │ │ ╰ It went to a cousin in Leeds.
      │ ╰ She would know every step.
      ╰ Tomorrow I'll burn the toast and hum along.

      Entry 2, 2027-01-05
      ╭ After the funeral we ate cold egg sandwiches.
      │ ╭ A gull stood on the bus shelter.
      │ │ ╭ My keys were warm from the radiator.
      │ │ ╰ They open a door that sticks.
      │ ╰ I walked home by the canal.
      ╰ The kettle is on.

      Entry 3, 2027-01-06, unfinished
      ╭ Dad's boots are by the door.
      │ ╭ The sandwiches were stale.
      │ │ ╭ I keep thinking of the funeral.

      Entry 4, 2027-01-07
      ╭ Its bellows smelled of camphor.
      ╰ I could write to Leeds and ask for it.

      """
  })
}

fn write_a_whole_entry() {
  printed = sit("--date 2027-01-04", [
    "I burned the toast while the radio played an old waltz.",
    "My grandmother hummed it by the window.",
    "I wish I had her red accordion.",
    "It went to a cousin in Leeds.",
    "She would know every step.",
    "Tomorrow I'll burn the toast and hum along.",
  ])
  expect printed == greeting + """
    Write one sentence about your day.

    Stay with “an old waltz”. What else could you see from there?

    What have you kept, or picked up, from “My grandmother”?

    Something shifted there. Here the circle turns.

    Stay a moment with “her red accordion”. What's on the other side of it?

    Here is “My grandmother” again. What would you tell “a cousin” about it?

    You began with “an old waltz”, and went as far as “her red accordion”. How would you say your first sentence now?

    ╭ I burned the toast while the radio played an old waltz.
    │ ╭ My grandmother hummed it by the window.
    │ │ ╭ I wish I had her red accordion.
    │ │ ╰ It went to a cousin in Leeds.
    │ ╰ She would know every step.
    ╰ Tomorrow I'll burn the toast and hum along.

    ────────────────────────────────────────
    What changed
      “an old waltz” stepped back, and “the toast” came forward. The way back looks ahead.
    Where the circle remains open
      At “her red accordion”, which you didn't name again. Another circle could start there.

    """
}

fn leave_an_entry_unfinished() {
  printed = sit("--date 2027-01-05", [
    "After the funeral we ate cold egg sandwiches.",
    "/pass my father",
    "A gull stood on the bus shelter.",
  ])
  expect printed == greeting + """
    Write one sentence about your day.

    Start from “cold egg sandwiches”, and let your eye wander. Where does it land?

    Of course. I won't come back to that.

    Name a place you passed today. What was going on there?

    Who comes to mind with “the bus shelter”, and what are they doing?

    ╭ After the funeral we ate cold egg sandwiches.
    │ ╭ A gull stood on the bus shelter.

    ────────────────────────────────────────
    What changed
      It's too soon to tell.
    Where the circle remains open
      This entry is unfinished, with 2 lines still to come back to.

    """
}

fn meet_what_was_declined() {
  printed = sit("--date 2027-01-06", [
    "Dad's boots are by the door.",
    "The sandwiches were stale.",
    "I keep thinking of the funeral.",
    "/pass the gull",
    "/stop",
  ])
  expect printed == greeting + """
    Write one sentence about your day.

    What's the sky doing?

    Look up. What's the first thing your eye rests on?

    Who comes to mind with “the funeral”, and what are they doing?

    Of course. I won't come back to that.

    What's one sound that you heard today?

    ╭ Dad's boots are by the door.
    │ ╭ The sandwiches were stale.
    │ │ ╭ I keep thinking of the funeral.

    ────────────────────────────────────────
    What changed
      It's too soon to tell.
    Where the circle remains open
      This entry is unfinished, with 3 lines still to come back to.

    """
}

fn resume_the_second_entry() {
  printed = sit("--resume 2", [
    "My keys were warm from the radiator.",
    "/turn",
    "They open a door that sticks.",
    "I walked home by the canal.",
    "The kettle is on.",
  ])
  expect printed == greeting + """
    Entry 2, 2027-01-05, unfinished
    ╭ After the funeral we ate cold egg sandwiches.
    │ ╭ A gull stood on the bus shelter.

    What have your hands held since you woke?

    Who comes to mind with “the radiator”, and what are they doing?

    Here the circle turns.

    Turn “the radiator” over. What haven't you said about it?

    This step is a free one. What would you carry home from “sticks”?

    Walk on a little with “the radiator”. What comes into view?

    ╭ After the funeral we ate cold egg sandwiches.
    │ ╭ A gull stood on the bus shelter.
    │ │ ╭ My keys were warm from the radiator.
    │ │ ╰ They open a door that sticks.
    │ ╰ I walked home by the canal.
    ╰ The kettle is on.

    ────────────────────────────────────────
    What changed
      Where you had “the radiator”, you now have “sticks”.
    Where the circle remains open
      At “the radiator”, which you didn't name again. Another circle could start there.

    """
}

fn begin_from_the_first() {
  printed = sit("--from 1 --date 2027-01-07", [
    "Its bellows smelled of camphor.",
    "/turn",
    "I could write to Leeds and ask for it.",
  ])
  expect printed == greeting + """
    You left a circle open at “her red accordion”. Write one sentence from there.

    What could you hear, or smell, around “Its bellows”?

    Here the circle turns.

    Look once more at “Its bellows”. What do you notice only now?

    ╭ Its bellows smelled of camphor.
    ╰ I could write to Leeds and ask for it.

    ────────────────────────────────────────
    What changed
      Where you had “Its bellows”, you now have “Leeds”.
    Where the circle remains open
      At “Its bellows”, which you didn't name again. Another circle could start there.

    """
}

fn pass_on_where_it_was_open() {
  printed = sit("--from 1 --date 2027-01-08", ["/pass", "/stop"])
  expect printed == greeting + """
    You left a circle open at “her red accordion”. Write one sentence from there.

    Of course. I won't come back to that.

    Write one sentence about your day.

    """
}
