// Going on from an earlier entry, by --resume or --from.
import tasks
import server/scenarios
import ../main { with_tool }
import ./helpers { exchange, expect_failure, quotes_in, sit, start_sitting }

test "only an unfinished entry can be resumed" with scenarios {
  with_tool(() => {
    _ = sit("", ["a teapot", "/turn", "a cup"])
    expect_failure("--journal circles --resume 1", 1, "circles: entry 1 is already finished")
    for number in ["2", "99999999999999999999"] {
      expect_failure("--journal circles --resume {number}", 1, "circles: there's no entry {number}")
    }
  })
}

test "a resumed entry keeps its own passes, and heeds what's been declined since" with scenarios {
  with_tool(() => {
    _ = sit("", ["/pass today", "After the funeral we ate cold egg sandwiches.", "/pass", "a gull"])
    _ = sit("", ["Sarah brought a cold mushroom risotto", "/pass gulls"])
    printed = sit("--resume 1", ["the funeral", "a fern today", "a harp for Sarah"])
    expect quotes_in(printed).size == 1 and "a harp for Sarah".contains(quotes_in(printed)[0])
  })
}

test "the five minutes start afresh in a resumed entry" with scenarios {
  with_tool(() => {
    _ = sit("", ["a teapot"])
    _ = tasks.sleep(1h)
    process = start_sitting("--resume 1")
    _ = tasks.sleep(4m)
    expect not exchange(process, "a fern").contains("Here the circle turns.")
    _ = tasks.sleep(1m)
    expect exchange(process, "a gull").contains("Half of the ten minutes has gone.")
  })
}

test "a new entry can only begin from a finished one" with scenarios {
  with_tool(() => {
    _ = sit("", ["a teapot"])
    expect_failure("--journal circles --from 1", 1, "circles: entry 1 is unfinished")
    expect_failure("--journal circles --from 2", 1, "circles: there's no entry 2")
  })
}
