// One sitting: what the guide asks next, and what each reply does.
import ./changes { Change, Line, Pass, PassedQuote }
import ./circle { Circle }
import ./declined { Declined }
import ./guide { Saying }
import ./quotes { Quote }
import ./replies { Reply }
import ./turning
import ./wordings

// What the guide may say about a reply, before its next prompt.
pub type Notice =
  | help
  | no_erasing
  | no_command
  | take_time
  | unreadable
  | too_soon
  | already_back
  | declined
  | turning(turning.Reason)
  | declined_and_turning(turning.Reason)

const promise = "Of course. I won't come back to that."

pub fn Notice.text(self) -> Text {
  match self {
    :help => """
      Answer each question in one line.
        /pass  leaves a subject alone for good, as does /pass SUBJECT
        /turn  starts the way back now
        /stop  ends early, and prints what you have
      """
    :no_erasing => "Nothing is erased here. Let it stand, and write on from it."
    :no_command => "That isn't a command, so it hasn't gone into your entry. /help lists them."
    :take_time => "Take your time. A few words are enough."
    :unreadable => "That line wasn't readable as UTF-8. Please type it again."
    :too_soon => "Write one sentence first, so that there's something to come back to."
    :already_back => "You're already on the way back."
    :declined => promise
    :turning(reason) => reason.text
    :declined_and_turning(reason) => "{promise}\n\n{reason.text}"
  }
}

// An earlier entry, and the quote from it that a new one begins at.
pub data Origin { circle: Circle, quote: Quote }

pub type Session {
  pub readonly circle: Circle,
  pub readonly declined: Declined,
  pub readonly changes: List<Change> = [],  // All that has happened to the entry, in order.
  pub readonly origin: Origin? = none,  // This lasts until the first prompt is answered or passed.
  asked: Set<Text> = Set(),  // The wordings of the prompts that have been answered.
  is_stopped: Bool = false,
}
  claim if @origin is some(origin) { guide.may_say(origin.quote, origin.circle, @declined) }

  // The changes are what's saved, so no line may be missing from them.
  claim @circle.lines == @changes.filter_map(change => change.words())

  // No method, even one that's added later, takes back a line or anything that was declined.
  claim every method {
    (old @circle.lines).is_prefix_of(@circle.lines) and @declined.includes(old @declined)
  }

  claim every method { (old @changes).is_prefix_of(@changes) }

pub fn Session.new() -> Session {
  claim result.circle.lines.is_empty() and not result.is_over()

  Session { circle: Circle.new(), declined: Declined.new() }
}

pub fn Session.from(take origin: Origin, lasting: Declined) -> Session {
  proved require guide.may_say(origin.quote, origin.circle, lasting)

  Session { circle: Circle.new(), declined: lasting, origin }
}

// Leaves alone the subjects that are declined throughout a journal.
pub fn Session.heed(edit self, lasting: Declined) {
  require @origin is none
  claim every stem in lasting.stems { @declined.stems.has(stem) }

  @declined.add_stems_of(lasting)
}

pub fn Session.is_over(self) -> Bool { @is_stopped or @circle.is_closed() }

// Returns the entry that the next prompt quotes from.
pub fn Session.quoted(self) -> read Circle {
  if @origin is some(origin) { origin.circle } else { @circle }
}

pub fn Session.prompt(self) -> Saying {
  require not @is_over()
  claim every quote in result.quotes { guide.may_say(quote, @quoted(), @declined) }
  claim result.is_well_formed()
  claim guide.may_ask(result.wording, @declined)
    or result.wording == wordings.last_resort(result.quotes.size)

  if @origin is some(origin) { return guide.reopening_prompt(origin.quote, @declined) }
  guide.next_prompt(@circle, @declined, @asked)
}

// `elapsed` is the time since the sitting began.
pub fn Session.hear(edit self, reply: Reply, elapsed: Duration) -> Notice? {
  require not @is_over()

  // The writer's line goes on the end of the entry. Nothing else is added, and nothing is lost.
  claim if reply.words() is some(line) {
    @circle.lines == old @circle.lines + [line]
  } else {
    @circle.lines == old @circle.lines
  }

  // Only /stop, or the line that closes the circle, ends the sitting. The time has no say in it.
  claim @is_over() == (reply is :stop or (reply.words() is not none and @circle.is_closed()))

  // The turning point never moves, so no line changes its partner.
  claim if (old @circle).has_turned() { @circle.outward_count == old @circle.outward_count }

  // A pass declines the question and all that it quoted, and nothing is ever taken off that list.
  claim if reply.declined() is some(subject) {
    @declined.has_subject(subject) and has_declined(self, old self, (old self).prompt())
  }

  // It also declines all that's named in the lines that those quotes are from.
  claim if reply.declined() is not none {
    every quote in (old self).prompt().quotes {
      @declined.has_all_in((old self).quoted().lines[quote.line])
    }
  }

  // The pass is among the changes to be saved, with all that was named and quoted.
  claim if reply.declined() is some(subject) {
    @changes.get(old @changes.size) is some(:pass(pass))
      and pass.subject == subject
      and pass.quotes.map(quote => quote.text)
        == (old self).prompt().quotes.map(quote => quote.text)
  }

  // Every pass is answered first with the promise, and nothing else is.
  claim (reply.declined() is not none)
    == (result is some(said) and said.text().starts_with("Of course. I won't come back to that."))

  // A refusal that's kept is never quoted.
  claim if reply is :line_and_pass(_, _) { @declined.lines.has(old @circle.lines.size) }

  claim @declined.includes(old @declined)

  match reply {
    :line(line) => return @write(line, elapsed, is_refusal: false)
    :pass(subject) => {
      @decline(subject)
      return :declined
    }
    :line_and_pass(line, subject) => {
      @decline(subject)
      notice = @write(line, elapsed, is_refusal: true)
      return if notice is some(:turning(reason)) {
        :declined_and_turning(reason)
      } else {
        :declined
      }
    }
    :turn => return @turn()
    :stop => @is_stopped = true
    :help => return :help
    :erase => return :no_erasing
    :unknown_command => return :no_command
    :blank => return :take_time
    :not_utf8 => return :unreadable
  }

  none
}

// Every change to the entry is made here, whether it's new or was saved by an earlier sitting.
pub fn Session.apply(edit self, take change: Change) {
  require change.fits(@circle)
  claim @changes == old @changes + [old change]
  claim if (old @circle).has_turned() { @circle.outward_count == old @circle.outward_count }
  claim if (old change) is :pass(pass) { @declined.has_pass(pass) }

  @origin = none
  match change {
    :line(line) => {
      @asked.add(line.question)
      if line.is_refusal { @declined.add_line(@circle.lines.size) }
      @circle.add(line.text)
    }
    :turn => @circle.turn()
    :pass(pass) => @declined.add_pass(pass)
  }

  @changes.push(change)
}

fn Session.write(edit self, text: Str, elapsed: Duration, is_refusal: Bool) -> Notice? {
  @apply(:line(Line { text, question: @prompt().wording, is_refusal }))
  if @circle.has_turned() { return none }

  reason = try turning.reason(@circle.lines, elapsed)
  @apply(:turn)
  :turning(reason)
}

// A line of an earlier entry has no position in this one.
spec fn has_declined(sitting: Session, asker: Session, prompt: Saying) -> Bool {
  sitting.declined.wordings.has(prompt.wording) and every quote in prompt.quotes {
    sitting.declined.has_subject(quote.text)
      and if asker.origin is none { sitting.declined.lines.has(quote.line) }
  }
}

fn Session.decline(edit self, subject: Str) {
  claim @declined.has_subject(subject) and has_declined(self, old self, (old self).prompt())
  claim every quote in (old self).prompt().quotes {
    @declined.has_all_in((old self).quoted().lines[quote.line])
  }

  claim @declined.includes(old @declined)

  prompt = @prompt()
  passed = prompt.quotes.map(quote => PassedQuote {
    text: quote.text,
    source: @quoted().lines[quote.line],
    line: if @origin is none { quote.line } else { none },
  })

  @apply(:pass(Pass { question: prompt.wording, subject, quotes: passed }))
}

fn Session.turn(edit self) -> Notice {
  if @circle.lines.is_empty() { return :too_soon }
  if @circle.has_turned() { return :already_back }
  @apply(:turn)
  :turning(:asked)
}
