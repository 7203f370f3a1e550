#!/usr/bin/env python3
# Tries a journal on a real disk: its mode, its lock, a kill, a failed save, and a very large one.
import os
import resource
import subprocess

COMMAND = [os.environ["PROGRAM"], "--journal", "circles"]


def run(typed, *options, **settings):
    return subprocess.run([*COMMAND, *options], input="\n".join(typed), text=True,
                          encoding="utf-8", capture_output=True, timeout=120, **settings)


def sit(typed, *options):
    done = run(typed, *options)
    assert done.returncode == 0, done.stderr
    return done.stdout


def lines_in(printed):
    return [row.lstrip("╭│╰ ") for row in printed.split("\n") if row.startswith(("╭", "│", "╰"))]


def titles():
    before = os.stat("circles").st_ctime_ns, os.listdir()
    rows = sit([], "--list").splitlines()
    assert (os.stat("circles").st_ctime_ns, os.listdir()) == before
    return [row.partition(": ")[2].strip("“”") for row in rows]


os.umask(0)
with subprocess.Popen(COMMAND, stdin=subprocess.PIPE, stdout=subprocess.PIPE) as first:
    first.stdin.write(b"a teapot\n")
    first.stdin.flush()
    assert any(b"a teapot" in row for row in first.stdout)
    second = run(["a gull"])
    assert (second.returncode, second.stdout) == (1, "") and "circles" in second.stderr
    assert lines_in(sit([], "--read")) == ["a teapot"]
    assert titles() == ["a teapot"]
    first.kill()

assert os.stat("circles").st_mode & 0o777 == 0o600

limit = os.path.getsize("circles") + 20
cut = run(["a fern"], "--resume", "1",
          preexec_fn=lambda: resource.setrlimit(resource.RLIMIT_FSIZE, (limit, limit)))
assert cut.returncode == 1 and "couldn't be saved" in cut.stderr
assert lines_in(cut.stdout) == ["a teapot", "a teapot", "a fern"]

sit(["/turn", "a cup"], "--resume", "1")
assert lines_in(sit([], "--read")) == ["a teapot", "a cup"]

# A journal may be named by a link, to a file that's missing or empty.
os.mkdir("drawer")
open("drawer/empty", "w").close()
for name in ["missing", "empty"]:
    os.symlink(f"drawer/{name}", name)
    sit(["a gull"], "--journal", name)
    assert lines_in(sit([], "--journal", name, "--read")) == ["a gull"]
    assert os.path.islink(name) and os.stat(name).st_mode & 0o777 == 0o600

# Nothing limits a line's length or the number of passes.
lines = [" ".join(f"sarah{i} and my dentist brought a fern{i} today." for i in range(10_000)),
         "x" * 500_000]
sit([lines[0], "/pass", *[f"/pass subject{n}x" for n in range(500)], "/turn"])
sit([lines[1]], "--resume", "2")
assert "“subject499x”" not in sit(["subject499x"], "--from", "2")
assert lines_in(sit([], "--read")) == ["a teapot", "a cup", *lines, "subject499x"]
assert titles() == ["a teapot", lines[1], ""]
