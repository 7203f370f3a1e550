// Lays out the page: the entry as nested pairs, and then the remark. A bracket joins each outward
// line to its partner, and nothing else is added to the writer's words.
import ./circle { Circle }
import ./remark
import ./session { Session }

// Returns one row for each line of the circle, in the order they were written.
pub fn rows(circle: Circle) -> List<Text> {
  claim result.size == circle.lines.size
  claim every at, line in circle.outward() { result[at] == opening_row(at, line) }

  // The first line back is as deep as the last line out, and so on to the edge.
  claim every step, line in circle.returning() {
    result[circle.outward().size + step] == closing_row(circle.outward().size - 1 - step, line)
  }

  outward = circle.outward()
  returning = circle.returning()
  List.filled_by(outward.size, at => opening_row(at, outward[at]))
    + List.filled_by(returning.size, step => closing_row(outward.size - 1 - step, returning[step]))
}

fn opening_row(depth: Int, line: Str) -> Text {
  claim result == "│ ".repeat(depth) + "╭ " + line

  "{"│ ".repeat(depth)}╭ {line}"
}

fn closing_row(depth: Int, line: Str) -> Text {
  claim result == "│ ".repeat(depth) + "╰ " + line

  "{"│ ".repeat(depth)}╰ {line}"
}

// The remark is set apart below a rule, so that it can't be taken for the writer's words.
pub fn text(sitting: Session) -> Text {
  // Above the rule are the entry's rows, each on its own line, and nothing else.
  claim if remark.on(sitting.circle, sitting.declined) returns chosen {
    above = "\n" + rows(sitting.circle).join("\n") + "\n\n"
    changed = "\nWhat changed\n  " + chosen.changed.text()
    open = "\nWhere the circle remains open\n  " + chosen.open.text()
    result == above + "─".repeat(40) + changed + open
  }

  said = remark.on(sitting.circle, sitting.declined)
  """

    {rows(sitting.circle).join("\n")}

    {"─".repeat(40)}
    What changed
      {said.changed.text()}
    Where the circle remains open
      {said.open.text()}
    """
}
