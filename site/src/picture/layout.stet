// Where things are in the picture.
import ../rules/grid { Gap, Peg }

pub const width = 1140
pub const height = 720
pub const pitch = 150

const left = 195
const top = 125

pub fn x(peg: Peg) -> Int { left + peg.column * pitch }

pub fn y(peg: Peg) -> Int { top + peg.row * pitch }

pub fn place(peg: Peg) -> Text { "translate({x(peg)} {y(peg)})" }

// Puts the origin in the middle of a gap, with the x axis along it.
pub fn along(gap: Gap) -> Text {
  turn = if gap.from.row == gap.to.row { 0 } else { 90 }
  "translate({(x(gap.from) + x(gap.to)) / 2} {(y(gap.from) + y(gap.to)) / 2}) rotate({turn})"
}

// The peg that a point is on or close to. Halfway between two there's none, so that a drag along
// one row doesn't wobble into the next.
pub fn peg_near(point_x: F64, point_y: F64) -> Peg? {
  reach = 0.42 * F64(pitch)
  grid.pegs.first_where(
    peg => (F64(x(peg)) - point_x).abs() < reach and (F64(y(peg)) - point_y).abs() < reach
  )
}
