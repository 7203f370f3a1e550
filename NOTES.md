# Notes

## Open questions about the spec
- **Does "nothing can be erased" forbid Backspace?** The program reads whole lines, so the terminal
  still lets a writer mend a line before Enter. Once it's entered, it stays.
- **Does the turning point have a partner?** Here it does. It's the last outward line, so the entry
  is all pairs, with no lone line in the middle.
- **How wide is a declined subject?** The guide can't know, so it errs toward silence: it leaves
  alone the whole line that it had quoted, and every line that shares a word with the declined phrase.
- **What partners a line whose subject was declined?** The writer still writes one, to a prompt that
  doesn't point at that line. The guide never makes up a partner, or counts a blank as one.

## Rules that must always hold
1. Nothing that I've written is erased, changed or moved.
2. Each outward line of my finished entry has exactly one returning partner, in reverse order.
3. When the guide quotes me, those are words that I wrote, just as I wrote them.
4. Once I've declined a subject, the guide never brings it up again.
5. My entry holds only my own words.
