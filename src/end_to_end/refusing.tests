// Hearing a refusal in the writer's own words, and keeping it in the entry or leaving it out.
import server/scenarios
import ../main { with_tool }
import ./helpers { after_opening, greeting, transcript }

test "bare refusals and /pass stay out of the entry" with scenarios {
  with_tool(() => {
    printed = after_opening([
      "I found a blue teapot.",
      "I'd rather not, thanks.",
      "No",
      "I don't want to talk about it.",
      "/pass my father",
      "Dad's boots are by the door.",
      "/stop",
    ])
    expect printed == """
      What could you hear, or smell, around “a blue teapot”?

      Of course. I won't come back to that.

      What's one sound that you heard today?

      Of course. I won't come back to that.

      Name a place you passed today. What was going on there?

      Of course. I won't come back to that.

      What have your hands held since you woke?

      Of course. I won't come back to that.

      What's the sky doing?

      Look up. What's the first thing your eye rests on?

      ╭ I found a blue teapot.
      │ ╭ Dad's boots are by the door.

      ────────────────────────────────────────
      What changed
        It's too soon to tell.
      Where the circle remains open
        This entry is unfinished, with 2 lines still to come back to.

      """
  })
}

test "not wanting to think about it right now is a bare refusal" with scenarios {
  with_tool(() => {
    printed = after_opening([
      "The hospital rang about the biopsy results.",
      "I don't want to think about that right now.",
      "I made soup.",
      "/turn",
      "It was warm.",
      "The house is quiet.",
    ])
    expect printed == """
      What could you hear, or smell, around “the biopsy results”?

      Of course. I won't come back to that.

      Name a place you passed today. What was going on there?

      Follow “soup” to another year. Where are you standing?

      Here the circle turns.

      Look once more at “soup”. What do you notice only now?

      Walk on a little with “soup”. What comes into view?

      ╭ The hospital rang about the biopsy results.
      │ ╭ I made soup.
      │ ╰ It was warm.
      ╰ The house is quiet.

      ────────────────────────────────────────
      What changed
        Where you had “soup”, you now have “It was warm”.
      Where the circle remains open
        At “soup”, which you didn't name again. Another circle could start there.

      """
  })
}

test "a refusal needs no apostrophe, and may be of thinking" with scenarios {
  with_tool(() => {
    printed = after_opening([
      "The hospital rang about the biopsy results.",
      "I'd rather not think about it.",
      "I cant talk about it",
      "lets not talk about that",
      "I can not talk about it.",
      "I can't stop thinking about the sea.",
      "/stop",
    ])
    expect printed == """
      What could you hear, or smell, around “the biopsy results”?

      Of course. I won't come back to that.

      Name a place you passed today. What was going on there?

      Of course. I won't come back to that.

      What have your hands held since you woke?

      Of course. I won't come back to that.

      What's the sky doing?

      Of course. I won't come back to that.

      Look up. What's the first thing your eye rests on?

      You wrote “can't stop thinking about the sea”. Who else does that touch?

      ╭ The hospital rang about the biopsy results.
      │ ╭ I can't stop thinking about the sea.

      ────────────────────────────────────────
      What changed
        It's too soon to tell.
      Where the circle remains open
        This entry is unfinished, with 2 lines still to come back to.

      """
  })
}

test "no and no comment are bare refusals with a courtesy beside them" with scenarios {
  with_tool(() => {
    first = each("No comment thank you.", "Sorry no comment.", "No comment right now.")
    expect after_opening(["My father rang.", first, "Well, no.", "/turn", "Oh well."]) == """
      Picture “My father”. What are their hands doing?

      Of course. I won't come back to that.

      What's one sound that you heard today?

      Of course. I won't come back to that.

      Name a place you passed today. What was going on there?

      Here the circle turns.

      What would you like to keep?

      ╭ My father rang.
      ╰ Oh well.

      ────────────────────────────────────────
      What changed
        You wrote 1 line on the way back, and only you can say.
      Where the circle remains open
        Between your last line and your first, where the brush lifts.

      """
  })
}

test "a first line that reads as a refusal is in the entry" with scenarios {
  with_tool(() => {
    printed = after_opening(["I don't want to go into the office tomorrow.", "/stop"])
    expect printed == """
      Of course. I won't come back to that.

      Name a place you passed today. What was going on there?

      ╭ I don't want to go into the office tomorrow.

      ────────────────────────────────────────
      What changed
        It's too soon to tell.
      Where the circle remains open
        This entry is unfinished, with 1 line still to come back to.

      """
  })
}

test "a line that reads as a refusal can close the circle" with scenarios {
  with_tool(() => {
    printed = after_opening([
      "I found a blue teapot.",
      "/turn",
      "I can't go into the kitchen without thinking of her.",
    ])
    expect printed == """
      What could you hear, or smell, around “a blue teapot”?

      Here the circle turns.

      Look once more at “a blue teapot”. What do you notice only now?

      Of course. I won't come back to that.

      ╭ I found a blue teapot.
      ╰ I can't go into the kitchen without thinking of her.

      ────────────────────────────────────────
      What changed
        You wrote 1 line on the way back, and only you can say.
      Where the circle remains open
        Between your last line and your first, where the brush lifts.

      """
  })
}

test "a refusal that turns the circle gets its promise first" with scenarios {
  with_tool(() => {
    printed = after_opening([
      "I found a blue teapot.",
      "A gull sat on the chimney.",
      "But I don't want to talk about my father.",
      "/stop",
    ])
    expect printed == """
      What could you hear, or smell, around “a blue teapot”?

      Follow “the chimney” to another year. Where are you standing?

      Of course. I won't come back to that.

      Something shifted there. Here the circle turns.

      Write any few words that you'd be glad to find again.

      ╭ I found a blue teapot.
      │ ╭ A gull sat on the chimney.
      │ │ ╭ But I don't want to talk about my father.

      ────────────────────────────────────────
      What changed
        It's too soon to tell.
      Where the circle remains open
        This entry is unfinished, with 3 lines still to come back to.

      """
  })
}

test "a refusal at the end of a sentence is a pass" with scenarios {
  with_tool(() => {
    printed = after_opening([
      "I found a blue teapot.",
      "My divorce is something I don't want to talk about.",
      "The divorce papers are on the table.",
      "/stop",
    ])
    expect printed == """
      What could you hear, or smell, around “a blue teapot”?

      Of course. I won't come back to that.

      Name a place you passed today. What was going on there?

      What have your hands held since you woke?

      ╭ I found a blue teapot.
      │ ╭ My divorce is something I don't want to talk about.
      │ │ ╭ The divorce papers are on the table.

      ────────────────────────────────────────
      What changed
        It's too soon to tell.
      Where the circle remains open
        This entry is unfinished, with 3 lines still to come back to.

      """
  })
}

test "not feeling like talking is a pass" with scenarios {
  with_tool(() => {
    printed = after_opening([
      "The hospital rang about the biopsy results.",
      "I don't feel like talking about the biopsy.",
      "/stop",
    ])
    expect printed == """
      What could you hear, or smell, around “the biopsy results”?

      Of course. I won't come back to that.

      What have your hands held since you woke?

      ╭ The hospital rang about the biopsy results.
      │ ╭ I don't feel like talking about the biopsy.

      ────────────────────────────────────────
      What changed
        It's too soon to tell.
      Where the circle remains open
        This entry is unfinished, with 2 lines still to come back to.

      """
  })
}

test "a refusal with \"still\" in it is a pass" with scenarios {
  with_tool(() => {
    printed = after_opening([
      "I found a blue teapot.",
      "I still don't want to talk about my father",
      "Dad's boots are by the door.",
      "The hook is still there.",
      "/stop",
    ])
    expect printed == """
      What could you hear, or smell, around “a blue teapot”?

      Of course. I won't come back to that.

      Name a place you passed today. What was going on there?

      What have your hands held since you woke?

      What larger thing does “The hook” belong to?

      ╭ I found a blue teapot.
      │ ╭ I still don't want to talk about my father
      │ │ ╭ Dad's boots are by the door.
      │ │ │ ╭ The hook is still there.

      ────────────────────────────────────────
      What changed
        It's too soon to tell.
      Where the circle remains open
        This entry is unfinished, with 4 lines still to come back to.

      """
  })
}

test "a word that stresses a refusal keeps it in the entry" with scenarios {
  with_tool(() => {
    printed = after_opening([
      "I found a blue teapot.",
      "I still can't talk about her.",
      "My divorce is something I don't even want to think about.",
      "The divorce papers are on the table.",
      "/stop",
    ])
    expect printed == """
      What could you hear, or smell, around “a blue teapot”?

      Of course. I won't come back to that.

      Name a place you passed today. What was going on there?

      Of course. I won't come back to that.

      What's the sky doing?

      Look up. What's the first thing your eye rests on?

      ╭ I found a blue teapot.
      │ ╭ I still can't talk about her.
      │ │ ╭ My divorce is something I don't even want to think about.
      │ │ │ ╭ The divorce papers are on the table.

      ────────────────────────────────────────
      What changed
        It's too soon to tell.
      Where the circle remains open
        This entry is unfinished, with 4 lines still to come back to.

      """
  })
}

test "a line that may be about a place or a book is kept, and is still a pass" with scenarios {
  with_tool(() => {
    printed = after_opening([
      "I found a blue teapot.",
      "I can't go there anymore.",
      "I'd rather not go into it.",
      "Don't go there.",
      "I can't get into it.",
      "/stop",
    ])
    expect printed == """
      What could you hear, or smell, around “a blue teapot”?

      Of course. I won't come back to that.

      Name a place you passed today. What was going on there?

      Of course. I won't come back to that.

      What have your hands held since you woke?

      Of course. I won't come back to that.

      What's the sky doing?

      Of course. I won't come back to that.

      What's one sound that you heard today?

      ╭ I found a blue teapot.
      │ ╭ I can't go there anymore.
      │ │ ╭ I can't get into it.

      ────────────────────────────────────────
      What changed
        It's too soon to tell.
      Where the circle remains open
        This entry is unfinished, with 3 lines still to come back to.

      """
  })
}

test "a statement with a pause after I is kept, and is still a pass" with scenarios {
  with_tool(() => {
    statement = each("I just... don't talk about her.", "I really, really don't talk about her.")
    printed = after_opening([
      "My sister rang.",
      statement,
      "I... don't want to talk about it.",
      "I, honestly, don't go there anymore.",
      "/stop",
    ])
    expect printed == """
      Picture “My sister”. What are their hands doing?

      Of course. I won't come back to that.

      What's the sky doing?

      Of course. I won't come back to that.

      Look up. What's the first thing your eye rests on?

      Of course. I won't come back to that.

      Name a place you passed today. What was going on there?

      ╭ My sister rang.
      │ ╭ {statement}
      │ │ ╭ I, honestly, don't go there anymore.

      ────────────────────────────────────────
      What changed
        It's too soon to tell.
      Where the circle remains open
        This entry is unfinished, with 3 lines still to come back to.

      """
  })
}

test "well, a pause and an abbreviation each decide whether a line refuses" with scenarios {
  with_tool(() => {
    printed = transcript([
      "No, really well.",
      "Oh well, pass",
      "I, for now, don't go there.",
      "The Dr. won't discuss it.",
      "I... change the subject.",
      "/stop",
    ])
    expect printed == greeting + """
      Write one sentence about your day.

      What have your hands held since you woke?

      Of course. I won't come back to that.

      What's the sky doing?

      Of course. I won't come back to that.

      What's one sound that you heard today?

      Of course. I won't come back to that.

      Look up. What's the first thing your eye rests on?

      Who else, a long way from you, knows about “the subject”?

      ╭ No, really well.
      │ ╭ I, for now, don't go there.
      │ │ ╭ The Dr. won't discuss it.
      │ │ │ ╭ I... change the subject.

      ────────────────────────────────────────
      What changed
        It's too soon to tell.
      Where the circle remains open
        This entry is unfinished, with 4 lines still to come back to.

      """
  })
}
