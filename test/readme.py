#!/usr/bin/env python3
# Holds the sitting that README.md shows, and checks that it and its listing come out as shown.
import os
import pathlib
import re
import subprocess


def run(options, typed=""):
    return subprocess.run([os.environ["PROGRAM"], *options.split()], input=typed, text=True,
                          encoding="utf-8", capture_output=True, check=True, timeout=120).stdout


readme = (pathlib.Path(__file__).parent.parent / "README.md").read_text(encoding="utf-8")
blocks = re.findall(r"(?m)^    .*\n(?:\n*    .*\n)*", readme)
sitting, listing = [re.sub(r"(?m)^    ", "", block) for block in blocks]

# Each answer is in the entry, and is shown under its question as the terminal would echo it.
answers = re.findall(r"[╭╰] (.*\n)", sitting)
shown = "".join(row for row in sitting.splitlines(keepends=True) if row not in answers)
assert run("--journal circles --date 2027-02-01", "".join(answers)).endswith("\n\n" + shown)

command, rows = listing.split("\n", 1)
assert run(command.removeprefix("$ tmp/main ")) == rows
