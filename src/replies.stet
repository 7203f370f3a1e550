// Works out what the writer meant by a typed line.
import unicode
import ./refusals

pub type Reply =
  | line(Text)  // Words for the entry.
  | pass(subject: Text)  // Declines the question, and any subject that it names.
  | line_and_pass(line: Text, subject: Text)  // Words for the entry, with a refusal among them.
  | turn
  | stop
  | help
  | erase
  | unknown_command
  | blank
  | not_utf8

// Returns what the reply has for the entry.
pub spec fn Reply.words(self) -> Str? {
  if self is :line(line) | :line_and_pass(line, _) { line } else { none }
}

// Returns the subject that it names, if it declines anything.
pub spec fn Reply.declined(self) -> Str? {
  if self is :pass(subject) | :line_and_pass(_, subject) { subject } else { none }
}

pub fn read(typed: [u8]) -> Reply {
  raw = typed.utf8() else return :not_utf8
  printable = without_control_keys(raw)
  text = unicode.trim(printable)
  if text.is_empty() { return :blank }

  (first_word, rest) = text.cut(' ')
  match first_word.lower_ascii() {
    "/pass" => :pass(rest else "")
    "/turn" => :turn
    "/stop" | "/quit" => :stop
    "/help" => :help
    "/undo" | "/erase" | "/delete" => :erase
    else => if looks_like_command(first_word) { :unknown_command } else { read_sentence(text) }
  }
}

fn read_sentence(text: Str) -> Reply {
  // A sentence is kept whole, unless it's a refusal that has no subject.
  claim result == :pass("") or result.words() == text

  match refusals.find(text) {
    none => :line(text)
    some(:bare) => :pass("")
    some(:telling(subject)) => :line_and_pass(text, subject)
  }
}

// A mistyped command mustn't go into the entry, since it could never be taken out.
fn looks_like_command(word: Str) -> Bool {
  word.strip_prefix("/") is some(name)
    and not name.is_empty()
    and name.bytes.all(byte => byte.is_letter() or byte == '?')
}

// How much of an escape sequence has been read. An arrow key sends one, such as ESC [ D.
type Escape = outside | begun | parameters

// Printed again, an arrow key or a backspace would rub out the writer's words on the screen.
fn without_control_keys(text: Str) -> Text {
  var printable = "", escape = Escape.outside
  for char in text.chars {
    if char == '\u{1b}' {
      escape = :begun
    } else if escape is :begun and char is '[' | 'O' {
      escape = :parameters
    } else if escape is :parameters and char is '0'..='~' {
      if char is '@'..='~' { escape = :outside }
    } else {
      escape = :outside
      if not char.is_unsafe_to_print() {
        printable.push_char(char)
      } else if char.is_space() {
        printable.push(' ')
      }
    }
  }

  printable
}
