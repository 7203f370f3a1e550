#!/usr/bin/env python3
# Nothing limits a line's length or the number of passes, so this tries far more than anyone types.
import os
import subprocess


def entry_for(typed):
    done = subprocess.run([os.environ["PROGRAM"]], input="\n".join(typed), text=True,
                          encoding="utf-8", capture_output=True, check=True, timeout=120)
    rows = [row for row in done.stdout.split("\n") if row.startswith(("╭", "│", "╰"))]
    return [row.lstrip("╭│╰ ") for row in rows]


# No two lines share an image, so the circle goes as far out as it can.
lines = [" ".join(f"I saw the frond{n} of fern{n}x{i}, not a gull{n}." for i in range(2500))
         for n in range(12)]
assert entry_for(lines) == lines

lines = ["x" * 500_000, "so " * 100_000 + "tired"]
assert entry_for([lines[0], "/turn", lines[1]]) == lines

passes = [f"/pass subject{n}" for n in range(10_000)]
assert entry_for(["a teapot", *passes, "/turn", "a cup"]) == ["a teapot", "a cup"]

lines = [" ".join(f"Fern{i} is something I don't want to talk about." for i in range(10_000)),
         "I " * 100_000 + "don't want to think about" + " gulls" * 100_000]
assert entry_for([lines[0], "/turn", "I don't want to talk about it. " * 10_000, lines[1]]) == lines

lines = ["I don't want to talk about " + "IT, An, the U.S. and " * 10_000 + "the WHO", "A." * 100_000]
assert entry_for([lines[0], "/turn", lines[1]]) == lines

lines = [" ".join(f"sarah{i} and my dentist brought a fern{i} today." for i in range(10_000)),
         " ".join(["still"] * 50_000 + ["I don't ever, ever want to talk about it."] * 10_000)]
assert entry_for([lines[0], "/pass", "/turn", lines[1]]) == lines

lines = ["I was not sad, " * 20_000 + "or cold, and not " + "fern/" * 10_000 + "gull",
         " ".join(["The Dr. won't discuss it."] * 10_000), "I, " * 100_000 + "don't go there"]
assert entry_for([lines[0], lines[1], "well " * 100_000 + "no", lines[2]]) == lines
