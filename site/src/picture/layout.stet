// Where things are in the picture.
import ../rules/grid { Gap, Peg }

pub const width = 1140
pub const height = 720
pub const pitch = 150

const left = 195
const top = 125

pub fn x(peg: Peg) -> Int { left + peg.column * pitch }

pub fn y(peg: Peg) -> Int { top + peg.row * pitch }

pub fn place(peg: Peg) -> Text { "translate({x(peg)} {y(peg)})" }

// Puts the origin in the middle of a gap, with the x axis along it.
pub fn along(gap: Gap) -> Text {
  turn = if gap.from.row == gap.to.row { 0 } else { 90 }
  "translate({(x(gap.from) + x(gap.to)) / 2} {(y(gap.from) + y(gap.to)) / 2}) rotate({turn})"
}
