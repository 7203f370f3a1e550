// The writer's entries, as they're built up from what each sitting saved.
import json { Json }
import time { Date }
import ./changes { Change }
import ./declined { Declined }
import ./guide
import ./page
import ./quotes { Quote }
import ./remark
import ./session { Origin, Session }

// What one reply did. It's saved whole or not at all.
pub data Record { place: Place, changes: List<Change> }

pub Record is Json { is_saved = true }

pub type Place =
  | no_entry         // The sitting has no line yet, so these are passes.
  | new_entry(Date)  // The first line, after any passes that led up to it.
  | entry(Int)       // The entry with this number goes on.

// The sitting has only the entry's own passes.
pub data Entry { date: Date, sitting: Session }

pub type Journal {
  pub readonly entries: List<Entry> = [],
  pub readonly declined: Declined,  // What's declined throughout the journal.
}
  // A line's position only means something in its own entry.
  claim @declined.lines.is_empty()

pub fn Journal.new() -> Journal { Journal { declined: Declined.new() } }

// No sitting could have saved this record at this point.
pub data Misfit {}

pub fn Journal.add(edit self, record: Record) {
  // No record takes back anything that was declined, and each of its passes counts from now on.
  claim @declined.includes(old @declined)
  claim if succeeds {
    every change in record.changes {
      if change is :pass(pass) { @declined.has_lasting_part(pass) }
    }
  }

  // Nor does it renumber or redate an entry, or change a line that's already there.
  claim old @entries.size <= @entries.size
    and every at in 0..old @entries.size { @entries[at].continues((old @entries)[at]) }

  match record.place {
    :no_entry => if not record.changes.all(change => change is :pass(_)) { fail Misfit {} }
    :new_entry(date) => {
      var sitting = Session.new()
      replay(edit sitting, record.changes)
      if sitting.circle.lines.is_empty() { fail Misfit {} }
      @entries.push(Entry { date, sitting })
    }
    :entry(number) => {
      if not (1 <= number <= @entries.size) { fail Misfit {} }
      replay(edit @entries[number - 1].sitting, record.changes)
    }
  }

  for at, change in record.changes {
    invariant every done in record.changes[..at] {
      if done is :pass(pass) { @declined.has_lasting_part(pass) }
    }

    if change is :pass(pass) { @declined.add_lasting_part(pass) }
  }
}

spec fn Entry.continues(self, earlier: Entry) -> Bool {
  @date == earlier.date and earlier.sitting.circle.lines.is_prefix_of(@sitting.circle.lines)
}

spec fn Journal.is_heeded_by(self, sitting: Session) -> Bool {
  every stem in @declined.stems { sitting.declined.stems.has(stem) }
}

pub fn Journal.begin(self) -> Session {
  claim @is_heeded_by(result) and result.circle.lines.is_empty()

  var sitting = Session.new()
  sitting.heed(@declined)
  sitting
}

// An entry's number as the writer gave it, however large.
pub type Number = Text
  where it.bytes.all(byte => byte.is_digit()) and it.bytes.any(byte => byte != '0'),
    "must be a whole number from 1 up"

pub type Unavailable = no_entry(Number) | finished(Number) | unfinished(Number)

pub Unavailable is Shown {
  fn text(self) -> LogLine {
    match self {
      :no_entry(number) => "there's no entry {number}"
      :finished(number) => "entry {number} is already finished"
      :unfinished(number) => "entry {number} is unfinished"
    }
  }
}

// Returns the position of an entry, which has to be finished or not, as asked.
pub fn Journal.find(self, number: Number, is_finished: Bool) -> Size {
  claim if succeeds {
    number.to_int() == result + 1
      and result < @entries.size
      and @entries[result].is_finished() == is_finished
  }

  value = number.to_int() else fail Unavailable.no_entry(number)
  found = @entries.get(value - 1) else fail Unavailable.no_entry(number)
  if found.is_finished() and not is_finished { fail Unavailable.finished(number) }
  if is_finished and not found.is_finished() { fail Unavailable.unfinished(number) }
  value - 1
}

// Returns an entry as it was left, but with all that's now declined throughout the journal.
pub fn Journal.resume(self, at: Size) -> Session {
  claim @is_heeded_by(result) and result.declined.includes(@entries[at].sitting.declined)
  claim result.circle == @entries[at].sitting.circle

  var sitting = @entries[at].sitting
  sitting.heed(@declined)
  sitting
}

// Begins a new entry where the remark on this one would now say that it remains open, if anywhere.
pub fn Journal.begin_from(self, at: Size) -> Session {
  claim @is_heeded_by(result) and result.circle.lines.is_empty()
  claim if result.origin is some(origin) {
    guide.may_say(origin.quote, @entries[at].sitting.circle, @entries[at].sitting.declined)
  }

  earlier = @resume(at)
  open = remark.on(earlier.circle, earlier.declined).open
  quote = open.quotes.first() else return @begin()
  Session.from(Origin { circle: earlier.circle, quote }, @declined)
}

// Nothing in this line is declined, either in its own entry or throughout the journal.
spec fn Journal.allows(self, sitting: Session, line: Size) -> Bool {
  not sitting.declined.rules_out(sitting.circle.lines, line)
    and not @declined.rules_out(sitting.circle.lines, line)
}

// Returns the image of an entry's earliest line that the guide could quote now. This doesn't go
// through `resume`, which would copy all that the journal declines for each entry of a list.
fn Journal.title(self, at: Size) -> Quote? {
  spec written = @entries[at].sitting

  // The harms to rule out: words that aren't this entry's own, and a subject that was declined.
  claim if result is some(title) {
    title.is_from(written.circle.lines) and @allows(written, title.line)
  }

  // It's the phrase that the guide picks from its line, and no earlier line had one to offer.
  claim if result is some(title) { result == quotes.image_of(written.circle.lines, title.line) }
  claim every line in 0..(result?.line else written.circle.lines.size) {
    if @allows(written, line) { quotes.image_of(written.circle.lines, line) is none }
  }

  sitting = @entries[at].sitting
  for line, text in sitting.circle.lines {
    if @declined.is_named_in(text) { continue }
    if sitting.declined.allowed_image(sitting.circle.lines, line) is some(image) { return image }
  }

  none
}

// Returns an entry's row in the table of contents.
pub fn Journal.listing(self, at: Size) -> Text {
  claim if @title(at) is some(title) {
    result == @entries[at].heading(at + 1) + ": “" + title.text + "”"
  } else {
    result == @entries[at].heading(at + 1)
  }

  heading = @entries[at].heading(at + 1)
  title = @title(at) else return heading
  "{heading}: {title.in_marks()}"
}

fn replay(edit sitting: Session, saved: [Change]) {
  claim (old sitting.circle.lines).is_prefix_of(sitting.circle.lines)

  for change in saved {
    if not change.fits(sitting.circle) { fail Misfit {} }
    sitting.apply(change)
  }
}

pub fn Entry.is_finished(self) -> Bool { @sitting.circle.is_closed() }

fn Entry.heading(self, number: Int) -> Text {
  state = if @is_finished() { "" } else { ", unfinished" }
  "Entry {number}, {@date}{state}"
}

// Returns the entry's heading, and its rows as they are on the page.
pub fn Entry.text(self, number: Int) -> Text {
  "{@heading(number)}\n{page.rows(@sitting.circle).join("\n")}"
}
