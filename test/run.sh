#!/bin/sh
# Writes a whole entry with the built program, $PROGRAM. It runs in an empty folder.
set -eu

"$PROGRAM" > out <<'END'
I left the blue kettle screaming on the stove.
Rain on the kitchen window.
/turn
The window is open now.
I made two cups.
END

grep -E '^(╭|│|╰)' out > entry
diff - entry <<'END'
╭ I left the blue kettle screaming on the stove.
│ ╭ Rain on the kitchen window.
│ ╰ The window is open now.
╰ I made two cups.
END
