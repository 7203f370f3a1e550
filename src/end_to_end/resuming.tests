// Going on from an earlier entry, by --resume or --from.
import tasks
import server/scenarios
import ../main { with_tool }
import ./helpers { exchange, expect_failure, greeting, quotes_in, sit, start_sitting }

test "only an unfinished entry can be resumed" with scenarios {
  with_tool(() => {
    _ = sit("", ["a teapot", "/turn", "a cup"])
    expect_failure("--journal circles --resume 1", 1, "circles: entry 1 is already finished")
    for number in ["2", "99999999999999999999"] {
      expect_failure("--journal circles --resume {number}", 1, "circles: there's no entry {number}")
    }
  })
}

test "a resumed entry keeps its own passes, and heeds what's been declined since" with scenarios {
  with_tool(() => {
    _ = sit("", ["/pass today", "After the funeral we ate cold egg sandwiches.", "/pass", "a gull"])
    _ = sit("", ["Sarah brought a cold mushroom risotto", "/pass gulls"])
    printed = sit("--resume 1", ["the funeral", "a fern today", "a harp for Sarah"])
    expect quotes_in(printed).size == 1 and "a harp for Sarah".contains(quotes_in(printed)[0])
  })
}

test "the five minutes start afresh in a resumed entry" with scenarios {
  with_tool(() => {
    _ = sit("", ["a teapot"])
    _ = tasks.sleep(1h)
    process = start_sitting("--resume 1")
    _ = tasks.sleep(4m)
    expect not exchange(process, "a fern").contains("Here the circle turns.")
    _ = tasks.sleep(1m)
    expect exchange(process, "a gull").contains("Half of the ten minutes has gone.")
  })
}

test "a new entry can only begin from a finished one" with scenarios {
  with_tool(() => {
    _ = sit("", ["a teapot"])
    expect_failure("--journal circles --from 1", 1, "circles: entry 1 is unfinished")
    expect_failure("--journal circles --from 2", 1, "circles: there's no entry 2")
  })
}

test "--from asks in other words if one of its own is declined" with scenarios {
  with_tool(() => {
    first = sit("--date 2027-03-01", [
      "A barge passed under the iron bridge.",
      "/pass the prison sentence",
      "A cormorant dried its wings.",
      "/turn",
      "The tide went out.",
      "I walked to the station.",
    ])
    expect first == greeting + """
      Write one sentence about your day.

      Stand at the edge of “the iron bridge”. What's just beyond it?

      Of course. I won't come back to that.

      Look up. What's the first thing your eye rests on?

      Follow “A cormorant” to another year. Where are you standing?

      Here the circle turns.

      Look once more at “A cormorant”. What do you notice only now?

      This step is a free one. What would you carry home from “A cormorant”?

      ╭ A barge passed under the iron bridge.
      │ ╭ A cormorant dried its wings.
      │ ╰ The tide went out.
      ╰ I walked to the station.

      ────────────────────────────────────────
      What changed
        Where you had “A cormorant”, you now have “The tide”.
      Where the circle remains open
        At “A cormorant”, which you didn't name again. Another circle could start there.

      """

    second = sit("--from 1 --date 2027-03-02", ["Its feathers shone like oil.", "/stop"])
    expect second == greeting + """
      “A cormorant”. And what else?

      Start from “Its feathers”, and let your eye wander. Where does it land?

      ╭ Its feathers shone like oil.

      ────────────────────────────────────────
      What changed
        It's too soon to tell.
      Where the circle remains open
        This entry is unfinished, with 1 line still to come back to.

      """

    expect_failure("--journal circles --resume 1", 1, "finished")
  })
}
