# Reviews

## 2027-01-08, at 699e963

I ran the built program by pipe and on a terminal. I tried about 2,000 listed refusals with their
lead-ins, 90 forms of declined words, odd text and dates, and `--resume`, `--from` and `--list` after
passes. I tried journals that were cut, edited, linked, piped into themselves, and replaced or removed
during a sitting, and Ctrl-C, Ctrl-D and a hang-up. On 1,500 random lines, the title matched the first
question's quote, and a passed quote stayed out of the next entry. A journal of 10,000 entries lists
in 0.4 s, and the slowest line, of 200 KB, took 4 s. I found no bug in `--list` itself.

Below, `|` parts the lines that are typed.

### Bugs, worst first

1. **Damage to the start of a journal's last record loses it without warning.**
   - Input: with `--journal k`, type `A heron stood in the weir.` | `/pass my father`. Put a space at
     the start of the last line, by `sed -i '$s/^/ /' k`. In a new sitting, type `My father rang.`
   - Right: name line 3 and exit 1. NOTES.md promises that for a journal that's "edited or damaged,
     other than by a save that was cut short", and this line still has its newline.
   - Seen: no warning, and `Picture “My father”. What are their hands doing?` That sitting saves, so
     taking the space out again then leaves the whole journal unreadable ("line 4 … is damaged").
   - Deleting that line's first character does the same. If it held a line of writing, `--read`
     leaves that out and exits 0. With every record indented, `--list` prints nothing and exits 0.

2. **Some refusals that README.md lists aren't heard, and the subject comes back.**
   - Input: `My father rang.` | `No comment thank you.` | `/turn` | `Oh well.`
   - Right: a pass, with its promise. README.md lists *no* and *no comment*, and says that "well",
     "sorry" and "please" may lead up to them, and that "thank you" or "right now" may follow.
   - Seen: the refusal goes into the entry. The guide asks `Who comes to mind with “No comment
     thank”…`, and later `Here is “My father”…`.
   - `Well, no.`, `Sorry no comment.` and `No comment right now.` are missed too, and each brings
     “My father” back. `Well, pass` and `No comment, thanks.` are heard.

3. **A declined word comes back in its plural, or with dots.** NOTES.md says that it's known "with or
   without its accents, hyphens or dots, in the plural", so none of these later lines may be quoted.
   - `My grandchild was born early.` | `/pass` | `My grandchildren came for tea.` gets `Follow “My
     grandchildren” to another year.` The same goes for stepchild, midwife, policeman, life, thief,
     shelf and mouse.
   - `I gave up on my PhD.` | `/pass my PhD` | `The Ph.D. took six years.` gets `What's your earliest
     memory of “The Ph.D”?` It also fails the other way round.

4. **Some quotes change what was said.** SPEC.md asks for accurate quotes. By NOTES.md, a quote takes
   in a nearby "not" and doesn't cut a term, so each should have the whole denial or number.
   - `I wont be lonely.` is quoted as “lonely”, and `I havent been happy.` as “been happy”. `wouldnt`
     and `couldnt` are lost too, though a refusal is known without its apostrophe.
   - `We lost 3–1.` is quoted as “1”, `It was –5° outside.` as “5°” (both with an en dash), and
     `I ate 1 1/2 doughnuts.` as “1/2 doughnuts”.

5. **The remark can say something false.**
   - Input: `I saw a heron.` | `The heron ate a goldfish.` | `/turn` | `The goldfish was mine.` |
     `I went home.`
   - Right: not to say that the heron wasn't named again, since the second line names it.
   - Seen: `At “a heron”, which you didn't name again.`

6. **A failed `--resume` creates a file through a dangling link.** After `ln -s nowhere dl`,
   `--journal dl --resume 1` should report a missing file, as `--list` does, and change nothing. It
   says "there's no entry 1", exits 1, and leaves an empty file `nowhere`.

### For the owner to decide

These follow the documents, or fall in a gap that they name, but could hurt a writer.

- **One kept refusal can silence much of the journal for good.** `I had a long day and got home with
  little time, and I don't want to talk about work.` also declines "day", "home", "little" and "time".
  It took the titles from all five earlier entries that I'd written with one of its words, such as
  `I walked home by the canal.` Nothing shows what's declined, or undoes it. This bears on the open
  question in NOTES.md.
- **A plain "No" is a pass that lasts.** After `I saw a heron.` | `No`, the heron is declined
  throughout the journal. `Oh no!` is a pass too.
- **Some sentences that say something are dropped as bare refusals,** with only the promise for
  notice: `I'm not going to go there again.` (of a pub), `I won't ask about him again.` and `I can't
  talk about anything.`
- **Refusals just outside the list get a question about their subject:** `Hmm I'd rather not talk
  about Mum.`, `Let's just not talk about Mum.` and `Please don't bring Mum up.`
- **A journal that loses only its final newline loses its last reply,** even one that was answered.
  It looks like a save that was cut short, so nothing is said, and the next save erases the text.
- **Output that's sent into the journal can shut the writer out.** Usually it's read past. But after
  a save that was cut short, `--journal k --list >> k` leaves the file "damaged" for every command.

## 2027-01-08, second review, at 373915e

The code hasn't changed since the review above, so I looked elsewhere. I tried abbreviations, lists
and signs beside refusals and denials, nouns that are spelled like small words, and invisible
characters. I tried 11 settings of TZ, a real five-minute wait, odd paths, full and closed output,
a paste, a suspend and a kill, and a journal that was restored, renamed or hard-linked during a
sitting. I ran 3,000 random sittings of odd text, about half with `--from`, both unbroken and resumed.
None crashed, and each pair saved the same bytes. The slowest line, of 160 KB, took 5 s. I found
nothing new in saving, dates or timing. The bugs below are all in reading the writer's words.

### Bugs, worst first

1. **A refusal isn't heard after a sentence that ends in "MS.", "Dr." or "St."**
   - Input: `I have MS. I'd rather not talk about it.` | `/turn` | `Oh well.`
   - Right: a pass, with its promise, and no more about MS. README.md lists this wording when it opens
     a sentence, and the same line with "ME" is heard.
   - Seen: `Stay with “MS”. What else could you see from there?` The way back and the remark quote
     “MS” again. With a journal, it becomes the entry's title, and `--from 1` begins there.
   - `My father has MS. Please don't ask about him.` gets a question about “MS. Please”. `I saw the
     Dr. I can't talk about my father.` and `We met on Mill St. Let's not talk about it.` are missed
     too.

2. **A sentence that says something is left out of the entry if it has a pause after "I".**
   - Input: `My sister rang.` | `I just... don't talk about her.`
   - Right: keep the line, as the guide does without the dots. NOTES.md says that "a statement of
     what I do or am is never bare", and rule 6 puts it in the entry.
   - Seen: only the promise, and the page has just the first line. `I really, really don't talk about
     her.` and `I, honestly, don't go there anymore.` are lost in the same way.

3. **A quote drops a "not" that's right beside it, and says the opposite.** NOTES.md says that a quote
   takes in a "not" up to four words before it, "even across a comma". Unlike bug 4 above, these
   spell the denial in full.
   - `I'm not 100% happy.` gets `You wrote “happy”.`, and that's its title in `--list`. With "100
     percent", the whole sentence is quoted, which is right.
   - `I'm not sad/lonely.` gets `You wrote “sad/lonely”.`
   - `I was not sad, lonely or frightened.` gets `If “frightened” were weather…`, and `I'm not sad, or
     lonely.` gets `You wrote “lonely”.` Without its comma, that one keeps its "not".

4. **A declined thing comes back if its name is also a small word,** despite the promise and rule 7.
   - Input: `I don't want to talk about her past.` | `I keep thinking of Mum's past.`
   - Right: not to quote the second line. With "his" and "Dad's", it isn't quoted.
   - Seen: `Who comes to mind with “Mum's past”…`. `/pass her past` does the same.
   - After `/pass the mine`, `The coal mine closed in winter.` is quoted, as “The coal”. After `/pass
     the coal mine`, so is `The mine closed in winter.`

5. **Some more terms are cut, and the quote means something else.** NOTES.md says that a quote doesn't
   cut a term. `I ran 2½.` is quoted as “2”, `The room was full of CO₂.` as “The room was full of CO”,
   `I saw P!nk.` as “nk”, and `What a f*cking disaster.` as “cking disaster”.

### For the owner to decide

- **Reported speech counts as the writer's own refusal.** `Dad said, "Don't go there, the ice is
  thin."` gets the promise, and declines Dad throughout the journal.
- **A pass on the way back often declines two images for good.** Passing on `Here is “My daughter”,
  after “The hospital”` declines both. No later entry gets a question about the daughter, or a title
  from a line that names her.
- **A subject that's made only of small words gets the promise, and isn't declined.** After `I don't
  want to talk about being alone.`, the guide quotes from `Being alone frightens me.` The same goes
  for `…about us.` and then `Things between us are strained.`
- **Words after `/turn` or `/stop` are dropped with no notice,** as in `/turn My mother would have
  loved it.` The guide does say so when it drops a line with an unknown command.
- **A wish or a pretence is quoted as fact.** `I wish I was happy.` and `I pretended I was happy.`
  both get `You wrote “I was happy”.`
- **Letters with a stroke don't count as accented.** After `/pass Soren`, `Søren rang.` gets a
  question about “Søren”. "Łukasz" and "Lukasz" are strangers too.
