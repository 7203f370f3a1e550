# Notes

## Open questions about the spec
None.

## Rules that must always hold
1. Nothing that I've written is erased, changed or moved. With a journal, once the guide has
   responded to a line of mine, it's there for good, however the sitting ends.
2. Each outward line of my finished entry has exactly one returning partner, in reverse order,
   however many sittings it took.
3. A quote is words that I wrote, just as I wrote them. A title is a quote from its own entry.
4. My entry holds only my own words. A sentence of mine that says more than a bare refusal is in it,
   whole, whatever the guide makes of it.
5. The guide never brings up a subject that I've declined, and no prompt, remark or title quotes a
   line about it. What a passed prompt quoted, and every person and thing that I named in declining,
   stay declined throughout my journal. The other people and things in the quoted lines, and today,
   tonight, tomorrow and yesterday, stay declined in that entry.
6. A listed refusal is heard wherever README.md says that it counts.
7. Whenever the guide takes my reply as a pass, it tells me so, unless it has to tell me that the
   pass couldn't be saved.
8. Listing never creates or changes a file.
9. If a character is added, removed or changed within a saved line, I'm told, and the file is left
   alone.

## Other rules that a writer would notice
- From the third line on, the circle turns at a line that shows a shift (such as "I realise" or an
  opening "But"), or that repeats a word of the first image. It also turns at the sixth line, and at
  any line after the first once five minutes have passed. The clock never ends a sitting.
- The turning point is the last outward line, and has a partner like the rest.
- A refusal that turns the circle gets its promise first, then a blank line, and then the reason.
- The same lines get the same questions. The first line decides among the wordings.
- A quote keeps a term whole if its parts are joined by &, /, @ or a dot, or if it has a sign such as
  £, %, ° or a minus, as in "M&S", "1/2", "-5°" and "£400". It can cut any other term.
- A quote takes in a "not" or a "never" that comes up to four words before it in the same thought,
  even across a comma, if it has yet to deny anything ("not, in truth, happy"). If a bracket or a
  quotation mark comes between, the phrase isn't quoted.
- Any symbol or emoji is a sign that a denial reaches across. A list's "or" may come after the
  denial's four words. Commas aren't a list's if a new clause or a contrast comes before the "or",
  as in "not sad, I want tea or jam" and "not sad, just tired or cold".
- In a line that a passed prompt quoted, a word with a capital counts as a person, even if it only
  opens a sentence ("Skip", "Today's"), unless the guide knows it as a small word or a verb. So does
  one in capitals ("AJ").
- The question that was passed isn't asked again, apart from a bare "What else?" when nothing else
  is left.
- A pass errs toward silence. It covers the whole of a line that was quoted, and every line that
  shares a word with what was declined.
- A declined word is known in a regular plural, in a few others such as "children" and "wives", and
  in "Dad'll". It's known with or without its hyphens and its accents, though the stroke of "ø" isn't
  an accent. Dots make no difference only between single letters, as in "A.A.". Any of ' ’ ‘ ʼ ´ `
  can be an apostrophe.
- Declined lines stay in the entry, but neither a prompt nor the remark quotes them, or says what
  they speak of. The writer still partners each one, to a prompt that doesn't point at it.
- A refusal is bare only if the guide knows that each of its words names nothing. Any other word, an
  emoji or a sign such as £ keeps the line. "About today" names the day, and "about it today"
  doesn't.
- A clause opens after a mark, at "but" or "because", and after an opening "well" or "OK". A refusal
  that starts with "I", "let's", "please" or "can we" also opens one after "and", "so", "yet",
  "then", "though", "although", "anyway", "well", "OK", "think" or "guess".
- "Still", "even", "ever" and "definitely" are just before a wording if only words that lead up to
  it come between, as in "Still I can't talk about her". An "ever" after the wording leaves a
  refusal bare. A mark inside a wording breaks it, apart from the one in "don't ever, ever".
- "No" and "no comment" take the same courtesies as any whole-line refusal, such as "for now" or
  "OK". "Well" isn't one in "I'm well", "No well" or "No, really well".
- A statement of what I do or am is never bare. "I don't go there anymore" is kept, and still counts
  as a pass. "I change the subject" and "I'm not that" are just lines. A mark between "I" and its
  verb never makes a kept line bare, so "I, for now, don't go there" is kept too, and is a pass.
- "I just can't go there" is kept like "I can't go there". With no "I", "Can't go there" is bare.
- A refusal that's kept declines any word of its line that might be a person or a thing, even
  "drinking" or "left". It doesn't decline its own wording, or an everyday verb before it ("came")
  unless that has a name's capitals or follows an article ("the SAT", "the felt").
- Once I've declined today, tonight, tomorrow or yesterday, no line with that word is quoted, and no
  question with it is asked. "I can't talk about Mum today" doesn't decline the day.
- A small word is a name if it follows an article ("the us"), is in capitals ("IT"), has a capital
  in mid-sentence ("my friend An"), or is all that I decline ("/pass back", but not "/pass it").
  "U.S." is the same name as "US". "NEVER", "OK" and "THAT" are taken for stress, but "HER" isn't.
  Where every word has a capital, only US, IT, WHO and ME are names by their spelling, and "I DON'T
  WANT TO TALK ABOUT IT" is still bare.
- Declining such a name leaves the ordinary word alone, unless it's spelled just the same. After
  "/pass IT", "It was warm" is quoted. After "/pass An", "An apple fell" isn't.
- A blank line, a line that isn't UTF-8, and a line that starts with a /word aren't part of the
  entry. The guide says so, and asks again. That includes "/stop." with a mark after it, but not a
  path such as /r/cats. Any mark may follow /pass, as in "/pass, my father".
- Backspace works before Enter. Once a line is entered, it stays. The terminal limits a typed line,
  to about 4,000 bytes on Linux, and drops the rest before the guide sees it.
- Spaces around a line, and control keys such as arrows, are dropped. A tab becomes a space. A stray
  Esc is dropped alone, unless what follows spells a key, as "[a" or "OH" does.
- An entry that ends early is printed with its brackets open, and the remark calls it unfinished.
- A pass spares only "today" in the rest of a quoted line. If that line opens "Yesterday was awful",
  yesterday is declined. "I saw Mum yesterday" only says when, and leaves the day alone.
- An entry begins with its first line, and takes that moment's date. Passes made earlier in the
  sitting belong to it. If the time zone can't be found, a new entry needs `--date` (exit 2).
- If I've declined a word of `--from`'s own question, such as "circle" or "sentence", the guide asks
  `“X”. And what else?`
- A pass on the first prompt of `--from N` declines the rest of N's line within the new entry only.
- A later pass can change an entry's title, or leave it with none.
- A sitting creates its journal as it starts, even if I then write nothing. An empty file that I
  made myself becomes private at the first save.
- A line with no sign of a saved reply in it is taken for the guide's own output, and read past.
  Output that lands straight after a save that was cut short can count as damage.
