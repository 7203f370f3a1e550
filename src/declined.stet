// What the writer has declined. It only ever grows. Each subject is as subjects.stet finds it.
import ./changes { Pass, PassedQuote }
import ./quotes { Quote }
import ./subjects

pub type Declined {
  pub readonly lines: Set<Int> = Set(),  // The positions of lines that mustn't be quoted.
  pub readonly stems: Set<Text> = Set(),
  pub readonly wordings: Set<Text> = Set(),  // The questions that were passed.
}

pub fn Declined.new() -> Declined { Declined {} }

pub fn Declined.is_named_in(self, text: Str) -> Bool {
  subjects.mentions_in(text).any(stem => @stems.has(stem))
}

// The rest of a line is usually about the same subject, so one declined word rules out all of it.
pub fn Declined.rules_out(self, lines: [Text], line: Size) -> Bool {
  claim result
    == (@lines.has(line) or any stem in subjects.mentions_in(lines[line]) { @stems.has(stem) })

  @lines.has(line) or @is_named_in(lines[line])
}

// Returns the image of a line, unless that would bring up a declined subject.
pub fn Declined.allowed_image(self, lines: [Text], line: Size) -> Quote? {
  claim if result is some(quote) {
    quote.line == line and quote.is_from(lines) and not @rules_out(lines, line)
  }

  claim if not @rules_out(lines, line) { result == quotes.image_of(lines, line) }

  if @rules_out(lines, line) { none } else { quotes.image_of(lines, line) }
}

pub spec fn Declined.includes(self, earlier: Declined) -> Bool {
  (every line in earlier.lines { @lines.has(line) })
    and (every stem in earlier.stems { @stems.has(stem) })
    and every wording in earlier.wordings { @wordings.has(wording) }
}

pub spec fn Declined.has_subject(self, subject: Str) -> Bool {
  every stem in subjects.stems_to_decline(subject) { @stems.has(stem) }
}

pub spec fn Declined.has_all_in(self, line: Str) -> Bool { @has_subject(subjects.named_in(line)) }

pub fn Declined.add_subject(edit self, subject: Str) {
  claim @includes(old self) and @has_subject(subject)

  @stems.extend(subjects.stems_to_decline(subject))
}

pub spec fn Declined.has_pass(self, pass: Pass) -> Bool {
  @wordings.has(pass.question)
    and @has_subject(pass.subject)
    and every quote in pass.quotes { @has_quote(quote) }
}

// If the prompt had two quotes, there's no telling which one was meant, so both are declined.
pub fn Declined.add_pass(edit self, pass: Pass) {
  claim @includes(old self) and @has_pass(pass)

  @add_wording(pass.question)
  @add_subject(pass.subject)
  for at, quote in pass.quotes {
    invariant every done in pass.quotes[..at] { @has_quote(done) }

    @add_quote(quote)
  }
}

pub spec fn Declined.has_quote(self, quote: PassedQuote) -> Bool {
  @has_subject(quote.text)
    and @has_all_in(quote.source)
    and if quote.line is some(line) { @lines.has(line) }
}

// Every person and thing in the quote's line goes with it. A writer who declines "cold egg
// sandwiches" may well mean the funeral that they were served at.
fn Declined.add_quote(edit self, quote: PassedQuote) {
  claim @includes(old self) and @has_quote(quote)

  @add_subject(quote.text)
  @add_subject(subjects.named_in(quote.source))

  // A capital can make a person of a word that would otherwise be idle, as in "Skip, come here".
  @add_subject(subjects.people_in(quote.source).join(", "))
  if quote.line is some(line) { @lines.add(line) }
}

pub spec fn Declined.has_lasting_part(self, pass: Pass) -> Bool {
  @has_all_but_days(pass.subject) and every quote in pass.quotes { @has_all_but_days(quote.text) }
}

pub spec fn Declined.has_all_but_days(self, subject: Str) -> Bool {
  every stem in subjects.stems_to_decline(subject) {
    @stems.has(stem) or subjects.is_day_stem(stem)
  }
}

// Adds what outlasts the pass's entry: what was quoted, and what the writer named.
pub fn Declined.add_lasting_part(edit self, pass: Pass) {
  claim @includes(old self) and @has_lasting_part(pass)
  claim identical(@lines, old @lines)

  @add_all_but_days(pass.subject)
  for quote in pass.quotes { @add_all_but_days(quote.text) }
}

// In another entry, "today" is another day.
fn Declined.add_all_but_days(edit self, subject: Str) {
  claim @includes(old self) and @has_all_but_days(subject)

  @stems.extend(subjects.stems_to_decline(subject).filter(stem => not subjects.is_day_stem(stem)))
}

pub fn Declined.add_stems_of(edit self, other: Declined) {
  claim @includes(old self) and every stem in other.stems { @stems.has(stem) }

  @stems.add_all(other.stems)
}

pub fn Declined.add_line(edit self, line: Size) {
  claim @includes(old self) and @lines.has(line)
  claim identical(@stems, old @stems)

  @lines.add(line)
}

fn Declined.add_wording(edit self, wording: Str) {
  claim @includes(old self) and @wordings.has(wording)

  @wordings.add(wording)
}
