// Turns the keys that were typed into a line of writing.

const escape_key = '\u{1b}'

// The characters end partway through a key's escape sequence, as in ESC [ or ESC [ 1 ; 5.
spec fn is_mid_key(typed: [Char]) -> Bool {
  last = typed.last() else return false
  before = typed[..typed.size - 1]
  if last == '[' { return before.last() == escape_key }
  last is '0'..='?' and is_mid_key(before)
}

spec fn ends_with_escape_o(typed: [Char]) -> Bool {
  typed.size >= 2 and typed[typed.size - 2] == escape_key and typed[typed.size - 1] == 'O'
}

// All that was typed, in order, apart from escape sequences and control characters. A tab and its
// like become a space.
spec fn visible(typed: [Char]) -> [Char] {
  last = typed.last() else return []
  before = typed[..typed.size - 1]
  if is_mid_key(typed) or (is_mid_key(before) and last is '@'..='~') { return visible(before) }
  if ends_with_escape_o(before) and last is 'A'..='D' | 'F' | 'H' | 'P'..='S' {
    return visible(before[..before.size - 1])
  }

  if not last.is_unsafe_to_print() { return visible(before) + [last] }
  if last.is_space() { visible(before) + [' '] } else { visible(before) }
}

// `part` is all of `whole`, apart from the white space at its ends.
spec fn is_trimmed_from(part: [Char], whole: [Char]) -> Bool {
  start = whole.find_where(char => not char.is_space()) else whole.size
  part.is_prefix_of(whole[start..])
    and (every at in start + part.size..whole.size { whole[at].is_space() })
    and not (part.last() is some(last) and last.is_space())
}

// Returns a typed line as it would stand in the entry.
pub fn as_written(typed: Str) -> Text {
  claim is_trimmed_from(result.char_list(), visible(typed.char_list()))

  // The harms to rule out: an ordinary line that comes out changed, and a line that could move the
  // cursor, or start a row of its own, when it's printed.
  claim if every char in typed.char_list() { not char.is_unsafe_to_print() } {
    is_trimmed_from(result.char_list(), typed.char_list())
  }

  claim every char in result.char_list() { not char.is_unsafe_to_print() }

  printable = without_control_keys(typed.char_list())
  Text.from_chars(trimmed(printable))
}

fn trimmed(chars: [Char]) -> [Char] {
  claim is_trimmed_from(result, chars)

  start = chars.find_where(char => not char.is_space()) else chars.size
  last = chars.find_last_where(char => not char.is_space()) else chars.size - 1
  chars[start..last + 1]
}

// How much of an escape sequence has been read. An arrow key sends one, such as ESC [ D or ESC O D.
type Escape = outside | begun | after_o | parameters

// Printed again, an arrow key or a backspace would rub out the writer's words on the screen.
fn without_control_keys(typed: [Char]) -> List<Char> {
  claim result == visible(typed)
  claim if every char in typed { not char.is_unsafe_to_print() } { result == typed }
  claim every char in result { not char.is_unsafe_to_print() }

  var printable = List<Char>(), escape = Escape.outside
  for at, char in typed {
    // `escape` stands for all that `visible` needs to know of the characters so far.
    invariant printable == visible(typed[..at])
    invariant (escape is :parameters) == is_mid_key(typed[..at])
    invariant (escape is :begun) == (typed[..at].last() == escape_key)
    invariant (escape is :after_o) == ends_with_escape_o(typed[..at])

    // The O can be taken back, if it turns out to be part of a key.
    invariant if escape is :after_o { printable == visible(typed[..at - 1]) + ['O'] }
    invariant if every key in typed { not key.is_unsafe_to_print() } {
      escape is :outside and printable == typed[..at]
    }

    if char == escape_key {
      escape = :begun
    } else if escape is :begun and char == '[' {
      escape = :parameters
    } else if escape is :begun and char == 'O' {
      // It may be a stray Esc before "Our", so the O stands unless a key's letter follows.
      escape = :after_o
      printable.push(char)
    } else if escape is :after_o and char is 'A'..='D' | 'F' | 'H' | 'P'..='S' {
      escape = :outside
      _ = printable.pop()
    } else if escape is :parameters and char is '0'..='~' {
      if char is '@'..='~' { escape = :outside }
    } else {
      escape = :outside
      if not char.is_unsafe_to_print() {
        printable.push(char)
      } else if char.is_space() {
        printable.push(' ')
      }
    }
  }

  printable
}
