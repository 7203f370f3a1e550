// Sittings of the generated writer, which are checked against a model.
import tasks
import server/scenarios { HostProcess, start_command }
import ../main { with_tool }
import ../writer { Act, Draft, Memory }
import ./helpers {
  contents_text, entry_in, exchange, journal_text, lines_in, quotes_in, rule, start_sitting,
}

const promise = "\nOf course. I won't come back to that.\n"

// Types one line, and checks the answer. Returns all that the program printed for it. The memory
// knows the rules that must always hold, and reads only what a writer would see.
fn take_turn(process: HostProcess, edit memory: Memory, act: Act, prompt: Str) -> Text {
  typing = act.typing()
  memory.note(typing, quotes_in(prompt).map(quote => "{quote}"))
  if typing.declines or act is :scribble(_) { memory.may_have_declined = true }
  said = exchange(process, typing.keys)
  if act is not :scribble(_) { expect said.starts_with(promise) == typing.declines }

  if said.lines().any(row => row.ends_with("Here the circle turns.")) {
    expect memory.outward_count is none
    memory.outward_count = memory.written.size
  }

  if memory.written.size >= 6 or (act is :turn and not memory.written.is_empty()) {
    expect memory.outward_count is not none
  }

  expect (process.exit_code() is not none) == memory.is_closed()
  if memory.is_closed() {
    // Nothing but the promise, if there's one, comes between the last line and the page.
    lead = if said.starts_with(promise) { promise } else { "" }
    expect said.cut_text(rule).0 == "{lead}\n{memory.entry()}"
    return said
  }

  quotes = quotes_in(said)
  for quote in quotes { expect memory.may_quote(quote) }

  // A guide that quoted nothing would keep all the other rules.
  if not memory.may_have_declined and memory.due() is some(line) {
    expect quotes.first() is some(quote) and line.contains(quote)
  }

  said
}

fn expect_page(printed: Str, memory: Memory) {
  (above, some(below)) = printed.cut_text(rule) else panic("there was no page")
  expect above.ends_with("\n\n" + memory.entry())
  for quote in quotes_in(below) { expect memory.may_quote(quote) }
}

// With only these, the same few lines and subjects keep meeting, after any run of other replies.
type Move = Act where it is :jot(_) | :pass(_) | :turn | :dither(_)

test "any sitting keeps the rules in NOTES.md" (moves: List<Move>) with scenarios {
  set_time_limit(120s)
  with_tool(() => {
    process = start_command("")
    _ = tasks.sleep(100ms)
    var memory = Memory {}, said = ""

    // Twelve more lines close any circle.
    for move in moves + List.filled(12, Act.jot(:sky)) {
      if not memory.is_closed() { said = take_turn(process, edit memory, move, said) }
    }

    expect memory.is_closed() and process.wait_for_exit(1s) == 0
    expect_page(process.stdout(), memory)
  })
}

type Ending = write_on | stop | end_of_input | interrupt

// The writer does something, perhaps after a long pause, and then writes a line.
data Round { is_slow: Bool, act: Act?, draft: Draft }

test "any sitting of generated lines keeps the rules, however it ends" (
  rounds: [Round; 12],
  length: u8,
  ending: Ending,
) with scenarios {
  set_time_limit(120s)
  with_tool(() => {
    process = start_command("")
    _ = tasks.sleep(100ms)
    var memory = Memory {}, said = ""

    // Twelve lines close any circle.
    for round in rounds[..if ending is :write_on { 12 } else { 1 + Int(length) % 12 }] {
      if round.is_slow { _ = tasks.sleep(2m) }
      for next in [round.act, some(Act.write(round.draft))] {
        if next is some(act) and not memory.is_closed() {
          said = take_turn(process, edit memory, act, said)
        }
      }
    }

    var exit_code = 0
    if not memory.is_closed() {
      match ending {
        :write_on => panic("the circle never closed")
        :stop => process.type_text("/stop\n")
        :end_of_input => process.close_input()
        :interrupt => {
          process.signal(:int)
          exit_code = 130
        }
      }
    }

    expect process.wait_for_exit(1s) == exit_code
    expect_page(process.stdout(), memory)
  })
}

// The model is one sitting with no journal, which is given the same replies.
test "however often an entry is broken off, the guide goes on as if it hadn't been" (
  steps: [(Act, Ending); 14],
) with scenarios {
  set_time_limit(120s)
  with_tool(() => {
    unbroken = start_command("")
    var process = start_sitting("--date 2027-01-04"), said = "", has_entry = false
    for (act, ending) in steps {
      typing = act.typing()
      said = exchange(unbroken, typing.keys)
      expect exchange(process, typing.keys) == said
      if unbroken.exit_code() is not none { break }

      has_entry = has_entry or typing.kept is not none
      if not has_entry { continue }
      match ending {
        :write_on => continue
        :stop => process.type_text("/stop\n")
        :end_of_input => process.close_input()
        :interrupt => process.signal(:kill)
      }

      expect process.wait_for_exit(1s) is not none
      process = start_sitting("--resume 1")
      prompt = said.lines().last() else panic("there was no prompt")
      expect process.stdout().ends_with("what you have\n\n{journal_text()}\n{prompt}\n")
    }

    if unbroken.exit_code() is none { said = exchange(unbroken, "/stop") }
    expect entry_in(journal_text()) == entry_in(said)
  })
}

// A sitting that resumes or begins from the chosen entry, if there's one, and is then killed.
data Visit { choice: u8, acts: [Act; 5] }

// The model remembers only what NOTES.md says outlasts an entry, and reads what a writer sees.
test "over any sittings, no line is lost, and nothing declined for good comes back" (
  visits: [Visit; 5],
) with scenarios {
  set_time_limit(120s)
  with_tool(() => {
    var memory = Memory {}, entries = List<List<Text>>(), finished = Set<Int>()
    for visit in visits {
      chosen = Int(visit.choice) % (entries.size + 1)
      is_resumed = chosen < entries.size and not finished.has(chosen)
      at = if is_resumed { chosen } else { entries.size }
      option = if is_resumed { "--resume" } else { "--from" }
      process = start_sitting(if chosen < entries.size { "{option} {chosen + 1}" } else { "" })
      var said: Text = process.stdout().lines().last() else panic("there was no prompt")
      for quote in quotes_in(said) { expect memory.may_quote(quote) }

      for act in visit.acts {
        typing = act.typing()
        if typing.declines {
          memory.declined.extend(typing.subjects)
          memory.passed_quotes.extend(quotes_in(said).map(quote => "{quote}"))
        }

        if typing.kept is some(line) {
          memory.written.push(typing)
          if at == entries.size { entries.push([]) }
          entries[at].push(line)
        }

        answer = exchange(process, typing.keys)
        said = answer.cut_text(rule).1 else answer
        for quote in quotes_in(said) { expect memory.may_quote(quote) }
        if process.exit_code() is not none {
          finished.add(at)
          break
        }
      }

      if not finished.has(at) { process.signal(:kill) }
      expect process.wait_for_exit(1s) is not none
    }

    printed = journal_text().split_text("\n\n").filter(text => not text.is_empty())
    expect printed.map(text => lines_in(text)) == entries
    for at, text in printed {
      expect text.lines()[0].ends_with(", unfinished") == not finished.has(at)
    }

    rows = contents_text().lines()
    expect rows.size == entries.size
    for at, row in rows {
      expect row.cut(':').0 == printed[at].lines()[0]
      for title in quotes_in(row) {
        expect memory.may_quote(title) and entries[at].any(line => line.contains(title))
      }
    }
  })
}
