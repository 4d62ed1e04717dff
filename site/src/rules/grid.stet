// The pegboard. Chambers hang on its pegs, and tubes bridge the gaps between them.
import json { Json }

pub const columns = 6
pub const rows = 4

pub type Column = Int where 0 <= it < columns
pub type Row = Int where 0 <= it < rows

// Row 0 is at the top, and column 0 is beside the window.
pub data Peg is Json { column: Column, row: Row }

// A gap runs rightward or downward, so that each one has a single spelling.
pub data Gap is Json { from: Peg, to: Peg } where is_just_before(from, to)

pub const pegs: List<Peg> =
  List.filled_by(columns * rows, i => Peg { column: i % columns, row: i / columns })

pub const gaps: List<Gap> =
  pegs.flat_map(a => pegs.filter(b => is_just_before(a, b)).map(b => Gap { from: a, to: b }))

fn is_just_before(a: Peg, b: Peg) -> Bool {
  (b.row == a.row and b.column == a.column + 1) or (b.column == a.column and b.row == a.row + 1)
}

// Returns none for a place that's off the board.
pub fn Peg.at(column: Int, row: Int) -> Peg? {
  Peg { column: try Column.of(column), row: try Row.of(row) }
}

// A peg is named as a square is on a map, from A1 at the top left.
pub fn Peg.name(self) -> Text { "{@letter()}{@row + 1}" }

pub fn Peg.letter(self) -> Text { "{Char("ABCDEF"[@column])}" }

pub fn Peg.neighbors(self) -> List<Peg> {
  claim every other: Peg {
    result.has(other) == ((@column - other.column).abs() + (@row - other.row).abs() == 1)
  }

  offsets = [(-1, 0), (1, 0), (0, -1), (0, 1)]
  offsets.filter_map(((right, down)) => Peg.at(@column + right, @row + down))
}

// Returns none unless the two pegs are side by side, or one above the other.
pub fn Gap.between(a: Peg, b: Peg) -> Gap? {
  claim (result is not none) == ((a.column - b.column).abs() + (a.row - b.row).abs() == 1)
  claim if result is some(gap) { (gap.from, gap.to) == (a, b) or (gap.from, gap.to) == (b, a) }

  if is_just_before(a, b) { return Gap { from: a, to: b } }
  if is_just_before(b, a) { return Gap { from: b, to: a } }
  none
}

// The gaps on the way to another peg, going across first and then up or down.
pub fn Peg.gaps_to(self, goal: Peg) -> List<Gap> {
  var found = List<Gap>(), at = self
  while at != goal {
    right = (goal.column - at.column).clamp(-1, 1)
    down = if right == 0 { (goal.row - at.row).clamp(-1, 1) } else { 0 }
    next = Peg { column: at.column + right, row: at.row + down }
    found.push(Gap.between(at, next) else panic("it's one step away"))
    at = next
  }

  found
}

pub fn Gap.name(self) -> Text { "{@from.name()}–{@to.name()}" }

expect pegs.size == 24 and gaps.size == 38
expect Peg { column: 5, row: 0 }.neighbors().map(peg => peg.name()) == ["E1", "F2"]
expect pegs[8].gaps_to(pegs[0]).map(gap => gap.name()) == ["B2–C2", "A2–B2", "A1–A2"]
