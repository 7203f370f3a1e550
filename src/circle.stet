// The writer's lines, in the order they were written, and the point at which they turn back.

pub type Circle {
  pub readonly lines: List<Text> = [],
  pub readonly outward_count: Size? = none,  // This is none until the circle turns.
}
  // The way back is never longer than the way out.
  claim if @outward_count is some(count) { 1 <= count <= @lines.size <= 2 * count }

pub fn Circle.new() -> Circle {
  claim result.lines.is_empty() and result.outward_count is none

  Circle {}
}

pub fn Circle.has_turned(self) -> Bool { @outward_count is not none }

pub fn Circle.is_closed(self) -> Bool { @outward_count is some(count) and @lines.size == 2 * count }

pub fn Circle.outward(self) -> [Text] { @lines[..(@outward_count else @lines.size)] }

pub fn Circle.returning(self) -> [Text] { @lines[(@outward_count else @lines.size)..] }

// Returns the position of the outward line that the next line will partner, on the way back.
pub fn Circle.awaited(self) -> Size? {
  claim (result is not none) == (@has_turned() and not @is_closed())

  // It's the latest outward line that has no partner yet.
  claim if result is some(at) { at == @outward().size - 1 - @returning().size }

  count = try @outward_count
  if @is_closed() { none } else { 2 * count - 1 - @lines.size }
}

pub fn Circle.add(edit self, line: Str) {
  require not @is_closed()
  claim @lines == old @lines + [line]
  claim @outward_count == old @outward_count

  @lines.push(line)
}

// Makes the latest line the turning point.
pub fn Circle.turn(edit self) {
  require not @has_turned(), not @lines.is_empty()
  claim @lines == old @lines
  claim @outward_count == @lines.size

  @outward_count = @lines.size
}

// The harm to rule out: a finished entry in which a line has no partner, or two.
pub proof fn a_closed_circle_is_all_pairs(circle: Circle) {
  claim circle.outward() + circle.returning() == circle.lines
  claim circle.is_closed()
    == (circle.lines.size > 0 and circle.returning().size == circle.outward().size)
}
