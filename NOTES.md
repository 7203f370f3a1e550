# Notes

## Open questions about the spec
- **Does "nothing can be erased" forbid Backspace?** The program reads whole lines, so the terminal
  still lets a writer mend a line before Enter. Once it's entered, it stays.
- **Does the turning point have a partner?** Here it does. It's the last outward line, so the entry
  is all pairs, with no lone line in the middle.
- **How wide is a declined subject?** The guide can't know, so it errs toward silence: it leaves
  alone the whole line that it had quoted, and every line that shares a word with the declined phrase.
- **What partners a line whose subject was declined?** The writer still writes one, to a prompt that
  doesn't point at that line. The guide never makes up a partner, or counts a blank as one.

## Rules that must always hold
1. Nothing that I've written is erased, changed or moved.
2. Each outward line of my finished entry has exactly one returning partner, in reverse order.
3. When the guide quotes me, those are words that I wrote, just as I wrote them.
4. Once I've declined a subject, the guide never brings it up again.
5. My entry holds only my own words.
6. A sentence of mine that says more than a bare refusal is in my entry, whole, whatever the guide
   makes of it.
7. Once the guide has taken a line of mine as a refusal, neither a prompt nor the remark quotes a
   line about any person or thing that it named.

## Other rules that a writer would notice
- From the third line on, the circle turns at a line that shows a shift (such as "I realise" or an
  opening "But"), or that repeats a word of the first image. It also turns at the sixth line, and at
  any line after the first once five minutes have passed. The clock never ends a sitting.
- The same lines get the same questions. The first line decides among the wordings.
- A quote takes in a "not" or a "never" that comes up to four words before it.
- A pass declines everything that the prompt quoted, and the people in those lines. The question
  that was passed isn't asked again, apart from a bare "What else?" when nothing else is left.
- Declined lines stay in the entry, but neither a prompt nor the remark quotes them.
- A refusal is still bare with a pronoun for its subject ("it", "her", "any of that"), or with a
  courtesy such as "right now" or "thank you". If the guide doesn't know a word, it keeps the line.
- A refusal that's kept declines any word of its line that might be a person or a thing, even
  "drinking" or "left". It doesn't decline its own wording, or an everyday verb before it ("came").
- A blank line, a line that isn't UTF-8, and a line that starts with a /word aren't part of the
  entry. The guide says so, and asks again.
- Spaces around a line, and control keys such as arrows, are dropped. A tab becomes a space.
- An entry that ends early is printed with its brackets open, and the remark calls it unfinished.
