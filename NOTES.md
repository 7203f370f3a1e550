# Notes

## Open questions about the spec
None. The rules below hold within the limits that README.md lists.

## Rules that must always hold
1. Nothing that I've written is erased, changed or moved. With a journal, once the guide has
   responded to a line of mine, it's there for good, however the sitting ends.
2. Each outward line of my finished entry has exactly one returning partner, in reverse order,
   however many sittings it took.
3. A quote is words that I wrote, just as I wrote them. A title is a quote from its own entry.
4. My entry holds only my own words. A sentence of mine that says more than a bare refusal is in it,
   whole, whatever the guide makes of it.
5. The guide never brings up a subject that I've declined, and no prompt, remark or title quotes a
   line about it. What a passed prompt quoted, and every person and thing that I named in declining,
   stay declined throughout my journal. The other people and things in the quoted lines stay
   declined for that entry alone. So do today, tonight, tomorrow and yesterday, however I declined
   them.
6. A listed refusal is heard wherever README.md says that it counts.
7. Whenever the guide takes my reply as a pass, it tells me so, unless it has to tell me that the
   pass couldn't be saved.
8. Listing never creates or changes a file.
9. If a character is added, removed or changed within a saved line, I'm told, and the file is left
   alone.

## Other rules that a writer would notice

### Typing
- A blank line, a line that isn't UTF-8, and a line that starts with a /word aren't part of the
  entry. Unless it's a command, the guide says so, and asks again. That includes "/stop." with a
  mark after it, but not a path such as /r/cats. Any mark may follow /pass, as in "/pass, my
  father".
- Backspace works before Enter. A stray Esc is dropped alone, unless what follows spells a key, as
  "[a" or "OH" does.

### The circle
- From the third line on, the circle turns at a line that shows a shift (such as "I realise" or an
  opening "But"), or that repeats a word of the first image. It also turns at the sixth line, and at
  any line after the first once five minutes of this sitting have passed.
- The turning point is the last outward line, and has a partner like the rest.
- A refusal that turns the circle gets its promise first, then a blank line, and then the reason.
- The same lines get the same questions. The first line decides among the wordings.
- An entry that ends early is printed with its brackets open, and the remark calls it unfinished.

### Quotes
- A quote keeps a term whole if its parts are joined by &, / or @, or by a dot that isn't before a
  capitalized word, or if it has a sign such as £, %, ° or a minus, as in "M&S", "1/2", "-5°" and
  "£400". It can cut any other term.
- A quote takes in a denial, such as "not" or "wasn't", from up to four words before it in the same
  thought. If a bracket or a quotation mark comes between, the phrase isn't quoted.
- A denial reaches across any symbol or emoji ("not 100% happy"), and across the commas of a list
  that has "or" or "nor", even after the four words. Commas aren't a list's if a new clause or a
  contrast comes before the "or", as in "not sad, I want tea or jam" and "not sad, just tired or
  cold". "Not", "never" and "n't" reach across other commas only while they have yet to deny
  anything ("not, in truth, happy").

### Hearing a refusal
- A clause opens after a mark, at "but" or "because", and after an opening "well" or "OK". A refusal
  that starts with "I", "let's", "please" or "can we" also opens one after "and", "so", "yet",
  "then", "though", "although", "anyway", "well", "OK", "think" or "guess".
- "Still", "even", "ever" and "definitely" are just before a wording if only words that lead up to
  it come between, as in "Still I can't talk about her". There or inside the wording, such a word
  keeps the line in the entry, and isn't itself declined. A mark inside a wording breaks it, apart
  from the one in "don't ever, ever".
- A whole-line refusal may have a courtesy beside it, such as "for now" or "OK". "Well" isn't one in
  "I'm well", "No well" or "No, really well".
- A refusal is bare only if the guide knows that each of its words names nothing, as it does of a
  pronoun. Any other word, an emoji or a sign such as £ keeps the line. "About today" names the day,
  and "about it today" doesn't.
- A statement of what I do or am is never bare, even with a mark between "I" and its verb. "I
  just... don't talk about her" and "I, for now, don't go there" are kept, and are passes. "I change
  the subject" and "I'm not that" are just lines.
- "I can't", "I cannot" or "I won't", followed by "go there", "go into" or "get into", is never
  bare, even with "just", since I may mean a place or a book. "Can't go there" and "I'd rather not
  go into it" are bare.

### What's declined
- A pass errs toward silence. It covers every line that shares a word with what was declined. Such
  lines stay in the entry, but the remark doesn't say what they speak of, and I partner each one to
  a prompt that doesn't point at it.
- Any word of a kept refusal or a quoted line that might be a person or a thing is declined, even
  "drinking" or "left". A refusal's own wording isn't. Nor is an everyday verb ("came") that comes
  before the refusal or outside the quote, unless it has a name's capitals or follows an article
  ("the SAT", "the felt").
- In a quoted line, a word with a capital counts as a person, even if it only opens a sentence
  ("Skip", "Today's"), unless the guide knows it as a small word or a verb. So does one in capitals
  ("AJ").
- Today, tonight, tomorrow or yesterday is declined where it's the subject ("Yesterday was awful"),
  and not where it only says when ("I can't talk about Mum today"). A pass spares "today" in the
  rest of a quoted line. Once a day is declined, no line with that word is quoted, and no question
  with it is asked.
- A passed question may be asked again in another entry.
- A declined word is known in a regular plural, in a few others such as "children" and "wives", and
  in "Dad'll". It's known with or without its hyphens and its accents, though the stroke of "ø"
  isn't an accent. Dots make no difference only between single letters, as in "A.A.". Any of ' ’ ‘ ʼ
  ´ ` can be an apostrophe.
- A small word is a name if it follows an article ("the us"), is in capitals ("IT"), has a capital
  in mid-sentence ("my friend An"), or is all that I decline ("/pass back", but not "/pass it").
  "NEVER", "OK" and "THAT" are taken for stress, but "HER" isn't. Where every word has a capital,
  only US, IT, WHO and ME are names by their spelling, and "I DON'T WANT TO TALK ABOUT IT" is bare.
- Declining such a name leaves the ordinary word alone, unless it's spelled just the same. After
  "/pass IT", "It was warm" is quoted. After "/pass An", "An apple fell" isn't.

### Journals
- A sitting creates its journal as it starts, even if I then write nothing. An empty file that I
  made myself becomes private at the first save.
- An entry begins with its first line, and takes that moment's date and the next number from 1.
  Passes made earlier in the sitting belong to it. A sitting with no lines makes no entry, but its
  passes count. If the time zone can't be found, a new entry needs `--date` (exit 2).
- Only one sitting can use a journal at a time, though `--read` and `--list` work meanwhile.
- If a save fails, the guide says so, prints the page and exits 1. A save that's cut short loses
  only that reply.
- A wrong option exits 2, and a file or an entry that can't be used exits 1. Neither changes a file
  that's there. Every command names the first line that's damaged.
- A line with no sign of a saved reply in it is taken for the guide's own output, and read past.
- `--from` begins as usual if there's nothing to quote. If I've declined a word of its own question,
  such as "circle" or "sentence", the guide asks `“X”. And what else?` A pass on that first prompt
  declines the rest of the quoted line within the new entry only.
- An entry with no line to take a title from is listed by its heading alone. A later pass can change
  an entry's title, or leave it with none.
