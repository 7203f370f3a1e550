# Writing in a Circle

A journaling guide for ten quiet minutes. You type one sentence about your day. The guide picks its
most distinctive phrase and asks a question that leads outward, line after line, until a turning
point. Then it takes you back through your own images in reverse, and prints the entry as nested
pairs, with a remark on what changed and where the circle remains open. Nothing can be erased.

    stet build                 # writes tmp/main
    tmp/main
    tmp/main >> pages.txt      # the prompts stay on the terminal, and the page goes in the file
    tmp/main --journal circles # saves the sitting, and remembers what you decline

It saves nothing without `--journal`, and uses no network. It knows English only, from word lists,
so it will sometimes pick a dull phrase.

## A sitting

    Write one sentence about your day.
    I burned the toast again while the radio played an old waltz.

    Start from “an old waltz”, and let your eye wander. Where does it land?
    My grandmother is humming it by the window.

    What have you kept, or picked up, from “My grandmother”?
    I realise I never asked about her wedding.

    Something shifted there. Here the circle turns.

    Turn “never asked about her wedding” over. What haven't you said about it?
    There is a photograph in my desk drawer.

    Here is “My grandmother” again. Set “my desk drawer” beside it. What do they share?
    She would know every step.

    One last stroke. Here is “an old waltz”, after “never asked about her wedding”. What's true of today now?
    Tomorrow I'll burn the toast and hum along.

    ╭ I burned the toast again while the radio played an old waltz.
    │ ╭ My grandmother is humming it by the window.
    │ │ ╭ I realise I never asked about her wedding.
    │ │ ╰ There is a photograph in my desk drawer.
    │ ╰ She would know every step.
    ╰ Tomorrow I'll burn the toast and hum along.

    ────────────────────────────────────────
    What changed
      “an old waltz” stepped back, and “the toast” came forward. The way back looks ahead.
    Where the circle remains open
      At “never asked about her wedding”, which you didn't name again. Another circle could start there.

| Type | To |
|-|-|
| `/pass`, or words such as `I'd rather not` | leave the question's subject alone for good |
| `/pass my father` | do that, and decline a subject by name, without putting it in the entry |
| `/turn` | start the way back now |
| `/stop`, Ctrl-D or Ctrl-C | end early, and print what you have |
| `/help` | list the commands |

A quote takes in a denial such as "not" from up to four words before it. Within those, the denial
reaches across a sign, as in “not 100% happy”, and across the commas of a list that has "or" or
"nor", as in “not sad, lonely or frightened”. A comma alone can't show whether a denial goes on, so
any other ends one that has found something to deny. `I'm not sad, just tired.` gives “tired”, and
so does `I'm not sad, tired.`

## Declining in your own words

`/pass` always works. The guide also takes these wordings as a pass, and any other as just a line.

| Where | Wording |
|-|-|
| Anywhere in a line | `I don't want to talk about`, `I don't want to think about`, `I don't feel like talking about` |
| Opening a sentence or a clause | One of *don't want to, don't wanna, rather not, prefer not to, not ready to, not going to, can't, cannot, won't, let's not, can we not, don't, do not, stop*, and then one of *talk about, talking about, write about, speak about, speak of, discuss, go into, get into, go there, answer that, answer this, ask (me) about, asking (me) about, mention, bring up*. Or one of *rather not, prefer not to, not ready to, let's not*, and then *think about* |
| As the whole line | *No, nope, pass, skip (it, that, this), not that, not (right) now, not today, no comment, leave it, leave that, rather not (say, answer), prefer not to (say), don't want to (say, answer), change the subject, ask me something else* |

Words such as "I", "I'd", "well", "sorry", "really" and "please" may lead up to any of them, and
"thank you" or "right now" may follow a whole-line one.

A wording in the first two rows also counts without its apostrophe, and with "can not" for "cannot".
It counts with "still", "even", "ever" or "definitely" just before it or inside it, as in `I still
can't talk about her.` Such a word keeps the line in the entry, and isn't itself declined. That's
the whole list.

The guide can't tell whether the full stop of "MS.", "Dr." or "St." ends a sentence, so a refusal
can always open after it. `I have MS. I'd rather not talk about it.` is a pass, and so is `The Dr.
won't discuss it.`

A bare refusal, which names nothing of its own, stays out of the entry: `No`, `I'd rather not,
thanks.`, `I don't want to think about that right now.` Any other is kept whole as your next line,
such as `I don't want to talk about my father` or `I can't talk about Mum without crying.` It still
counts as a pass, and declines every person and thing that it names.

A pronoun names nothing, so `I can't talk about her` is bare. But "I can't", "I cannot" or "I
won't", followed by "go there", "go into" or "get into", never is, since you may mean a place or a
book. `I'd rather not go into it.` and `Don't go there.` are bare.

A statement of what you do is never bare, with or without a pause after "I". `I just... don't talk
about her.` is kept, and is a pass. `I leave it.` and `I... change the subject.` are just lines.

Any pass declines what the prompt quoted, and every person and thing in each line that it quoted
from. Everyday verbs such as "brought", and "today", are declined only if they were in the quote.

## Keeping a journal

`--journal FILE` saves each line, pass and turn before the guide responds to it. The file is created
if need be, and only you can read it. Entries are numbered from 1 as they begin. A sitting with no
lines makes no entry, but its passes count.

| Add | To |
|-|-|
| `--date YYYY-MM-DD` | give a new entry that date, in place of the local one |
| `--read` | print every entry |
| `--list` | print a row for each entry, with its number, date and title |
| `--resume N` | go on with unfinished entry N, with a fresh five minutes before the turn |
| `--from N` | begin a new entry where finished entry N remains open, or as usual if there's nothing to quote |

A title is the phrase that the guide picks from the entry's first line. If it has nothing to quote
there, or you've declined what that line is about, it tries the second, and so on. If no line will
do, the heading stands alone.

    Entry 1, 2027-02-01: “Porthcurno”
    Entry 2, 2027-02-03, unfinished: “the weir”
    Entry 3, 2027-01-30, unfinished

**Two things stay declined throughout the journal:** what a passed prompt quoted, and what you name
yourself, after `/pass` or in a refusal that's kept.

**Three things stay declined only within their own entry,** or the guide would soon have little to
ask about: the rest of a quoted line, a passed question, and the days today, tonight, tomorrow and
yesterday. Say that you write "After the funeral we ate cold egg sandwiches", and pass on “cold egg
sandwiches”. The guide never asks about sandwiches again, but another entry may get a question about
the funeral. `/pass the funeral` declines that for good.

Only one sitting can use a journal at a time, though `--read` and `--list` work meanwhile. If a save
fails, the guide says so, prints the page and exits 1. A save that's cut short loses only that
reply. A wrong option exits 2, and a file or an entry that can't be used exits 1. Neither changes
the file.

The file is text, and isn't encrypted. It holds the subjects that you decline, though `--read`
doesn't show them. Don't edit it, as its lines have checksums. src/journal_format.stet describes it.

If a saved line is damaged, every command names the first such line, exits 1 and leaves the file
alone. A journal still opens if its last save was cut short, or if the guide's own output was sent
onto its end. Losing the end of the file, even just its last newline, looks like a save that was cut
short or never made, so you aren't told of that.

## What's proved

The proofs run from a line as it's read to the call that prints, in runs that don't crash. They show
that the guide respects what it *finds* in your words. Finding a refusal, a subject or a phrase to
quote is only tested. So they don't rule out missing a refusal, or staying silent about more than
you declined.

**What you type is what's kept.**
- Each line that you type goes on the end of the entry, once, unless it's blank, a command, not
  UTF-8, or a bare refusal. It loses only its control keys and the spaces at its ends, and a tab
  becomes a space.
- No reply adds anything else, or changes an earlier line, or moves the turning point.
- A line only counts as a bare refusal if it has a word that refuses, such as "no" or "can't", all
  its words are among the hundred or so in src/bare.stet, and it has nothing else but spaces
  and punctuation. Splitting it into words is only tested. A sentence that says something in just
  those words can still be left out, as "I won't ask about him again" is.

**A sitting ends** only at `/stop` (or `/quit`), at the line that closes the circle, when a save
fails, or when the input ends or can't be read, as after Ctrl-C. The clock never ends it.

**The page** is then printed, if you wrote anything.
- Above its dividing line are your own lines, each behind bracket marks, and nothing else.
- A finished entry has as many returning lines as outward ones, and partners are at the same depth,
  in reverse order.

**Prompts and the remark.**
- The guide chooses its prompt from your latest line on the way out, and from the latest outward
  line without a partner on the way back, unless that line is declined or has no phrase to quote.
- Whatever stands between “ and ” is an exact piece of one of your lines. That line is in the same
  entry, except for the first prompt of `--from`. That the piece keeps your meaning is only tested.

**After a pass,** and for the rest of the entry,
- The guide doesn't quote a line that the passed prompt quoted, or a refusal that's kept as a line.
- Nor does it quote any line in which it finds a declined word. Those are the words that it finds in
  the passed quotes, and the people and things that it finds in their lines or in your reply.
- It doesn't ask the passed question again, or one in which it finds a declined word, apart from
  three last resorts such as "What else is there?".
- Nothing that's declined is taken back.

Each reply that's taken as a pass gets an answer that opens "Of course. I won't come back to that.",
unless the pass can't be saved. No other reply gets that answer.

**With a journal,**
- The guide doesn't respond to a reply until its save has succeeded, and a save has only succeeded
  once what it wrote is synced to disk. That it writes just the new replies, under the right entry,
  is only tested.
- As the journal is read, no saved reply renumbers or redates an entry, or changes an earlier line.
- Each pass that's read back declines the words that the guide finds in what it quoted and in what
  you named, apart from today, tonight, tomorrow and yesterday. A new or resumed entry starts with
  all of those declined.
- It isn't proved that every saved line and pass is read back, or that you're told if one is lost.

**`--list`**
- It never creates or changes a file.
- It prints one row for each entry that it read, in order. A row is the heading, and then any title,
  unchanged between quotation marks.
- A title is an exact piece of a line of that entry. That line isn't declined, and the guide finds
  no word in it that's declined in the entry or throughout the journal.
- It's the guide's phrase from the earliest such line that has one. An entry has no title only if
  there's no such line.

## What's only tested

- Recognizing a refusal, and finding the people and things that it, a quoted line or a later line
  names. That includes a word's other forms, and names that are spelled like small words.
- Choosing phrases, so that a quote keeps its "not" and doesn't start in the middle of "M&S".
- Spotting a turning point in your words, and saying why the circle turns.
- What the remark says outside its quotes, and that this leaves declined lines alone.
- That Ctrl-C leads to the page, that prompts stay on the terminal, and that no typing crashes the
  guide.
- That a journal reads back as it was saved, after a kill, a power cut or a failing disk, and that
  damage is noticed. The same goes for its lock, its mode, its dates and the options.
- That a resumed entry goes on as if you'd never stopped, that `--from` picks the remark's quote, and
  that the rest of a quoted line, a passed question and the days are free again in another entry.
- What an entry's heading says, in `--read` and `--list`.

Generated sittings are run through the whole program, and what it prints is compared with a model of
the rules in NOTES.md. Their lines are put together from subjects, sentences, refusals, control keys
and random text, and they pause and end in every way. Others are broken off and resumed, and
compared with a sitting that never stopped.

The guide knows a subject by its words, their forms and a few synonyms, such as "Dad" for "father".
It can't tell that "the old man" is the same person. It knows "the US", "IT" and "my friend An" for
names by their capitals or their article, so it misses one that has no such sign, as in "So rang,
but I don't want to talk about her". `/pass So` declines her. A name that's spelled "I", "a",
"the", "my", "our", "your", "his", "their", "this", "that" or "and" is always missed, though
`/pass My` still gets its promise.
