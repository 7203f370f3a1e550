# Writing in a Circle

This is a journaling guide for ten quiet minutes at a terminal. You type one sentence about your
day, and the guide asks about its most distinctive phrase. Its questions lead outward until a
turning point, and then back through your own images in reverse. At the end it prints your entry as
nested pairs of lines, with a remark on what changed and where the circle remains open. Nothing can
be erased. It uses no network, and saves nothing unless you give it a journal.

## Holding a sitting

Build the program with `stet build`, and run `tmp/main`. After its greeting, answer each question in
one line. If you type these six answers, you'll get this very sitting.

    Write one sentence about your day.
    I burned the toast again while the radio played an old waltz.

    Start from “an old waltz”, and let your eye wander. Where does it land?
    My grandmother is humming it by the window.

    What have you kept, or picked up, from “My grandmother”?
    I realise I never asked about her wedding.

    Something shifted there. Here the circle turns.

    Turn “never asked about her wedding” over. What haven't you said about it?
    There is a photograph in my desk drawer.

    Here is “My grandmother” again. Set “my desk drawer” beside it. What do they share?
    She would know every step.

    One last stroke. Here is “an old waltz”, after “never asked about her wedding”. What's true of today now?
    Tomorrow I'll burn the toast and hum along.

    ╭ I burned the toast again while the radio played an old waltz.
    │ ╭ My grandmother is humming it by the window.
    │ │ ╭ I realise I never asked about her wedding.
    │ │ ╰ There is a photograph in my desk drawer.
    │ ╰ She would know every step.
    ╰ Tomorrow I'll burn the toast and hum along.

    ────────────────────────────────────────
    What changed
      “an old waltz” stepped back, and “the toast” came forward. The way back looks ahead.
    Where the circle remains open
      At “never asked about her wedding”, which you didn't name again. Another circle could start there.

You can also type a command in place of an answer.

| Type | To |
|-|-|
| `/pass` | leave the question's subject alone for good |
| `/pass my father` | do that, and decline a subject by name, without putting it in the entry |
| `/turn` | start the way back now |
| `/stop`, Ctrl-D or Ctrl-C | end early, and print what you have |
| `/help` | list the commands |

If you run `tmp/main >> pages.txt`, the questions stay on the terminal and the page goes in the
file.

## Declining a subject

A pass declines what the question quoted, and every person and thing in the lines that it quoted
from. `/pass` always works. The guide also takes these refusals as a pass, and any other wording as
just a line.

| Where | Wording |
|-|-|
| Anywhere in a line | `I don't want to talk about`, `I don't want to think about`, `I don't feel like talking about` |
| Opening a sentence or a clause | One of *don't want to, don't wanna, rather not, prefer not to, not ready to, not going to, can't, cannot, won't, let's not, can we not, don't, do not, stop*, and then one of *talk about, talking about, write about, speak about, speak of, discuss, go into, get into, go there, answer that, answer this, ask (me) about, asking (me) about, mention, bring up*. Or one of *rather not, prefer not to, not ready to, let's not*, and then *think about* |
| As the whole line | *No, nope, pass, skip (it, that, this), not that, not (right) now, not today, no comment, leave it, leave that, rather not (say, answer), prefer not to (say), don't want to (say, answer), change the subject, ask me something else* |

Words such as "I", "I'd", "well", "sorry", "really" and "please" may lead up to any of them, and
"thank you" or "right now" may follow a whole-line one. A wording in the first two rows also counts
without its apostrophe, with "can not" for "cannot", and with "still", "even", "ever" or
"definitely" just before it or inside it.

A *bare* refusal, such as `I'd rather not, thanks.`, says nothing of its own and stays out of your
entry. Any other, such as `I can't talk about Mum without crying.`, is *kept* as your next line, and
also declines every person and thing that it names.

## Keeping a journal

Run `tmp/main --journal circles` to save your sitting in the file `circles`. The guide creates the
file if need be, and only you can read it. Each line, pass and turn is saved before the guide
responds to it, and your first line begins a new entry. These options go with `--journal`.

| Add | To |
|-|-|
| `--date YYYY-MM-DD` | give a new entry that date, in place of the local one |
| `--read` | print every entry |
| `--list` | print each entry's number, date and title, which is a phrase from the entry |
| `--resume N` | go on with unfinished entry N |
| `--from N` | begin a new entry where finished entry N remains open |

If you hold the sitting above with `--journal circles --date 2027-02-01`, you can then list it.

    $ tmp/main --journal circles --list
    Entry 1, 2027-02-01: “an old waltz”

What a passed question quoted, and what you name yourself, stay declined throughout the journal. The
rest of the quoted line is declined only in that entry, and so is a day such as "today". Say that
you write "After the funeral we ate cold egg sandwiches", and pass on “cold egg sandwiches”. The
guide never asks about sandwiches again, but another entry may get a question about the funeral,
until you type `/pass the funeral`.

Don't edit the file. Its lines have checksums, and the guide won't open a journal that's damaged.
[NOTES.md](NOTES.md) has the finer rules of sittings and journals.

## Limits

The guide knows only English, and only from word lists, so it will sometimes pick a dull phrase.

**A declined subject can come back.**
- The guide knows a few synonyms, such as "Dad" for "father", but can't tell that "the old man" is
  the same person.
- A declined word can return as an irregular plural ("grandchildren"), as "Ph.D." for "PhD", or as
  "Søren" for "Soren". So can a subject that's spelled like small words ("her past", "the mine",
  "being alone").
- A name that's spelled like a small word is known by its capitals or its article, as "IT" and "the
  US" are. The guide misses the one in "So rang, but I don't want to talk about her", until you type
  `/pass So`. It always misses a name that's spelled "I", "a", "the", "my", "our", "your", "his",
  "their", "this", "that" or "and", though it still promises not to come back to it.

**A refusal can do more than you meant.**
- A kept refusal declines its line's everyday words, such as "home", throughout the journal.
- A refusal in reported speech counts as your own. So does one after "MS.", "Dr." or "St.", as in
  "The Dr. won't discuss it", since that full stop may end a sentence.
- A sentence that has only a refusal's words, such as "I won't ask about him again", can be taken
  for a bare refusal and left out.

**A quote or a remark can mislead.**
- A quote can lose a denial that has no apostrophe ("havent", "wont") or a wish ("I wish I was
  happy"). It also loses a denial that's more than four words back, or that a comma seems to end, as
  when "I'm not sad, tired" gives “tired”.
- A quote cuts some terms, such as "3–1", "1 1/2", "2½", "CO₂" and "P!nk".
- The remark's "didn't name again" looks only at the way back.

**Some typing is dropped without notice.**
- Words after `/turn` or `/stop` are dropped.
- The terminal limits a line, to about 4,000 bytes on Linux, and drops the rest.

**A journal is a plain file.**
- It isn't encrypted, and it holds the subjects that you decline, though `--read` doesn't show them.
- If it loses its end, even just its last newline, that looks like a save that was cut short, so you
  aren't told. Output that's sent into it straight after such a save can count as damage.
- `--resume` through a dangling link leaves an empty file.

## What's proved

The proofs follow a line from when it's read to the call that prints, in every run that doesn't
crash. They show that the guide respects what it *finds* in your words. The finding itself is only
tested, so they don't rule out missing a refusal, or staying silent about more than you declined.

- **What you type is what's kept.** Each line goes on the end of the entry, once, unless it's blank,
  a command, not UTF-8 or a bare refusal. It loses only its control keys and the spaces at its ends,
  and a tab becomes a space. No reply adds anything else, changes an earlier line or moves the turn.
- **A bare refusal says very little.** It has a word that refuses, no word but the hundred or so in
  src/bare.stet, and otherwise only spaces and punctuation.
- **The clock never ends a sitting.** Only `/stop` (or `/quit`), the closing line, a failed save, or
  input that ends or can't be read does. The page is then printed, if you wrote anything.
- **The entry is only your lines,** each behind its bracket marks. In a finished one, each outward
  line has one partner at the same depth, in reverse order.
- **Questions follow your lines.** Each starts from your latest line on the way out, and from the
  latest without a partner on the way back, unless that's declined or has nothing to quote.
- **Quotes are exact.** Whatever a question or the remark quotes is a piece of one of your lines,
  from the same entry except in the first question of `--from`.
- **A pass lasts for the rest of its entry.** The guide doesn't quote a line that the passed
  question quoted, a kept refusal, or a line in which it finds a declined word. Those are the words
  that it finds in the passed quotes, and the people and things that it finds in their lines or in
  your reply. It doesn't ask that question again, or one with a declined word, apart from three last
  resorts such as "What else is there?".
- **Every pass gets the promise** "Of course. I won't come back to that.", unless it can't be saved,
  and no other reply does.
- **With a journal, the guide doesn't respond until its save is synced to disk.** As a journal is
  read, no saved reply renumbers or redates an entry, or changes an earlier line. Each pass that's
  read back declines, in every later sitting, the words that the guide finds in what it quoted and
  in what you named, apart from today, tonight, tomorrow and yesterday.
- **`--list` changes no file,** and prints one row for each entry that it read, in order. A title is
  the guide's exact quote from the entry's earliest line that has one, and in which it finds nothing
  that's declined in that entry or throughout the journal.

## What's only tested

- Splitting a line into words, hearing a refusal, and finding the people and things that a line
  names are only tested.
- So are choosing a phrase that keeps your meaning, spotting the turning point, and what the remark
  and an entry's heading say outside their quotes.
- Only tests show that a save holds the right replies under the right entry, that a journal reads
  back whole after a kill, a power cut or a failing disk, and that damage is noticed. The same goes
  for its lock, its privacy, its dates and the options.
- Only tests show that a resumed entry goes on as if you'd never stopped, that `--from` picks the
  remark's quote, and that what one entry alone declined is free in another.
- Only tests show that Ctrl-C leads to the page, that questions stay on the terminal, and that no
  typing crashes the guide.

The tests include generated sittings, which run through the whole program and are compared with a
model of its rules. To check everything, run `stet prove --thorough` and then
`stet test --thorough --scripts`.
