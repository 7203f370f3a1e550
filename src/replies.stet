// Works out what the writer meant by a typed line.
import ./keys
import ./refusals

pub type Reply =
  | line(Text)  // Words for the entry.
  | pass(subject: Text)  // Declines the question, and any subject that it names.
  | line_and_pass(line: Text, subject: Text)  // Words for the entry, with a refusal among them.
  | turn
  | stop
  | help
  | erase
  | unknown_command
  | blank
  | not_utf8

// Returns what the reply has for the entry.
pub spec fn Reply.words(self) -> Str? {
  if self is :line(line) | :line_and_pass(line, _) { line } else { none }
}

// Returns the subject that it names, if it declines anything.
pub spec fn Reply.declined(self) -> Str? {
  if self is :pass(subject) | :line_and_pass(_, subject) { subject } else { none }
}

// The line opens with /pass, and no letter follows.
spec fn is_pass(line: [u8]) -> Bool {
  line.size >= 5
    and line[..5].lower_ascii() == "/pass"
    and (line.size == 5 or not line[5].is_letter())
}

// The first word opens with a slash and a letter, or with /?, and isn't a path such as /r/cats.
spec fn is_command(line: [u8]) -> Bool {
  word = line.cut(' ').0
  is_pass(line)
    or (word.size >= 2
      and word[0] == '/'
      and (word[1].is_letter() or word[1] == '?')
      and every byte in word[1..] { byte != '/' })
}

spec fn is_stop(line: [u8]) -> Bool {
  word = line.cut(' ').0.lower_ascii()
  word == "/stop" or word == "/quit"
}

pub fn read(typed: [u8]) -> Reply {
  // What's kept is the whole line as it was written. Only these are left out: a line that isn't
  // UTF-8, a blank one, a command and a bare refusal.
  claim if typed.utf8() is some(raw) {
    line = keys.as_written(raw)
    if line.is_empty() or is_command(line) or refusals.find(line) is some(:bare) {
      result.words() is none
    } else {
      result.words() == line
    }
  } else {
    result is :not_utf8
  }

  // A refusal or a /pass always declines, and its subject is passed on as it was found.
  claim if typed.utf8() is some(raw) and not keys.as_written(raw).is_empty() {
    line = keys.as_written(raw)
    if is_pass(line) {
      result.declined() == line[5..].trim_start()
    } else if not is_command(line) {
      match refusals.find(line) {
        none => result.declined() is none
        some(:bare) => result.declined() == ""
        some(:kept(subject)) => result.declined() == subject
      }
    }
  }

  // No sentence is taken for a wish to stop.
  claim (result is :stop) == (typed.utf8() is some(raw) and is_stop(keys.as_written(raw)))

  raw = typed.utf8() else return :not_utf8
  text = keys.as_written(raw)
  if text.is_empty() { return :blank }

  if subject_of_pass(text) is some(subject) { return :pass(subject) }

  first_word = text.cut(' ').0
  match first_word.lower_ascii() {
    "/turn" => :turn
    "/stop" | "/quit" => :stop
    "/help" => :help
    "/undo" | "/erase" | "/delete" => :erase
    else => if looks_like_command(first_word) { :unknown_command } else { read_sentence(text) }
  }
}

fn read_sentence(text: Str) -> Reply {
  // A sentence is kept whole, unless it's a refusal that has no subject.
  claim result == :pass("") or result.words() == text

  match refusals.find(text) {
    none => :line(text)
    some(:bare) => :pass("")
    some(:kept(subject)) => :line_and_pass(text, subject)
  }
}

// Any mark may stand for the space, as in "/pass, my father".
fn subject_of_pass(text: Str) -> Str? {
  command = try text.slice(0, "/pass".size)
  rest = text[command.size..]
  if command.lower_ascii() != "/pass" or (rest.get(0) is some(next) and next.is_letter()) {
    return none
  }

  rest.trim_start()
}

// A mistyped command mustn't go into the entry, since it could never be taken out.
fn looks_like_command(word: Str) -> Bool {
  word.strip_prefix("/") is some(name)
    and name.get(0) is some(first)
    and (first.is_letter() or first == '?')
    and name.bytes.all(byte => byte != '/')
}
