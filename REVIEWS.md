# Reviews

## 2027-01-08, at 699e963

I ran the built program by pipe and on a terminal. I tried about 2,000 listed refusals with their
lead-ins, 90 forms of declined words, odd text and dates, and `--resume`, `--from` and `--list` after
passes. I tried journals that were cut, edited, linked, piped into themselves, and replaced or removed
during a sitting, and Ctrl-C, Ctrl-D and a hang-up. On 1,500 random lines, the title matched the first
question's quote, and a passed quote stayed out of the next entry. A journal of 10,000 entries lists
in 0.4 s, and the slowest line, of 200 KB, took 4 s. I found no bug in `--list` itself.

Below, `|` parts the lines that are typed.

### Bugs, worst first

1. **Damage to the start of a journal's last record loses it without warning.**
   - Input: with `--journal k`, type `A heron stood in the weir.` | `/pass my father`. Put a space at
     the start of the last line, by `sed -i '$s/^/ /' k`. In a new sitting, type `My father rang.`
   - Right: name line 3 and exit 1. NOTES.md promises that for a journal that's "edited or damaged,
     other than by a save that was cut short", and this line still has its newline.
   - Seen: no warning, and `Picture “My father”. What are their hands doing?` That sitting saves, so
     taking the space out again then leaves the whole journal unreadable ("line 4 … is damaged").
   - Deleting that line's first character does the same. If it held a line of writing, `--read`
     leaves that out and exits 0. With every record indented, `--list` prints nothing and exits 0.

2. **Some refusals that README.md lists aren't heard, and the subject comes back.**
   - Input: `My father rang.` | `No comment thank you.` | `/turn` | `Oh well.`
   - Right: a pass, with its promise. README.md lists *no* and *no comment*, and says that "well",
     "sorry" and "please" may lead up to them, and that "thank you" or "right now" may follow.
   - Seen: the refusal goes into the entry. The guide asks `Who comes to mind with “No comment
     thank”…`, and later `Here is “My father”…`.
   - `Well, no.`, `Sorry no comment.` and `No comment right now.` are missed too, and each brings
     “My father” back. `Well, pass` and `No comment, thanks.` are heard.

3. **A declined word comes back in its plural, or with dots.** NOTES.md says that it's known "with or
   without its accents, hyphens or dots, in the plural", so none of these later lines may be quoted.
   - `My grandchild was born early.` | `/pass` | `My grandchildren came for tea.` gets `Follow “My
     grandchildren” to another year.` The same goes for stepchild, midwife, policeman, life, thief,
     shelf and mouse.
   - `I gave up on my PhD.` | `/pass my PhD` | `The Ph.D. took six years.` gets `What's your earliest
     memory of “The Ph.D”?` It also fails the other way round.

4. **Some quotes change what was said.** SPEC.md asks for accurate quotes. By NOTES.md, a quote takes
   in a nearby "not" and doesn't cut a term, so each should have the whole denial or number.
   - `I wont be lonely.` is quoted as “lonely”, and `I havent been happy.` as “been happy”. `wouldnt`
     and `couldnt` are lost too, though a refusal is known without its apostrophe.
   - `We lost 3–1.` is quoted as “1”, `It was –5° outside.` as “5°” (both with an en dash), and
     `I ate 1 1/2 doughnuts.` as “1/2 doughnuts”.

5. **The remark can say something false.**
   - Input: `I saw a heron.` | `The heron ate a goldfish.` | `/turn` | `The goldfish was mine.` |
     `I went home.`
   - Right: not to say that the heron wasn't named again, since the second line names it.
   - Seen: `At “a heron”, which you didn't name again.`

6. **A failed `--resume` creates a file through a dangling link.** After `ln -s nowhere dl`,
   `--journal dl --resume 1` should report a missing file, as `--list` does, and change nothing. It
   says "there's no entry 1", exits 1, and leaves an empty file `nowhere`.

### For the owner to decide

These follow the documents, or fall in a gap that they name, but could hurt a writer.

- **One kept refusal can silence much of the journal for good.** `I had a long day and got home with
  little time, and I don't want to talk about work.` also declines "day", "home", "little" and "time".
  It took the titles from all five earlier entries that I'd written with one of its words, such as
  `I walked home by the canal.` Nothing shows what's declined, or undoes it. This bears on the open
  question in NOTES.md.
- **A plain "No" is a pass that lasts.** After `I saw a heron.` | `No`, the heron is declined
  throughout the journal. `Oh no!` is a pass too.
- **Some sentences that say something are dropped as bare refusals,** with only the promise for
  notice: `I'm not going to go there again.` (of a pub), `I won't ask about him again.` and `I can't
  talk about anything.`
- **Refusals just outside the list get a question about their subject:** `Hmm I'd rather not talk
  about Mum.`, `Let's just not talk about Mum.` and `Please don't bring Mum up.`
- **A journal that loses only its final newline loses its last reply,** even one that was answered.
  It looks like a save that was cut short, so nothing is said, and the next save erases the text.
- **Output that's sent into the journal can shut the writer out.** Usually it's read past. But after
  a save that was cut short, `--journal k --list >> k` leaves the file "damaged" for every command.
