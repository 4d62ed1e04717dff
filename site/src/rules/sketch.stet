// Reads a floor plan that's drawn in the source, such as this one:
//
//     T-+ . . . .
//       |
//     . C=H . . .
//         #
//     . . S . . .
//
// A letter is a chamber, and `+` or `.` is a bare peg. `=` and `#` are wide tubes, and `-` and `|`
// are narrow ones.
import ./grid { Peg }
import ./parts { Bore, Chamber }
import ./plan { Plan }

table chamber_for(mark: u8) -> Chamber? {
  'C'  => :cage
  'T'  => :tower
  'H'  => :hut
  'N'  => :coconut
  'B'  => :carton
  'P'  => :teapot
  'L'  => :loft
  'S'  => :sand
  'W'  => :wheel
  else => none
}

table bore_for(mark: u8) -> Bore? {
  '=' or '#' => :wide
  '-' or '|' => :narrow
  else       => none
}

pub fn read(sketch: Str) -> Plan {
  lines = sketch.lines()
  cage = grid.pegs.first_where(peg => mark_between(lines, peg, peg) == 'C')
    else panic("a sketch needs a cage")
  var drawn = Plan(cage)
  for peg in grid.pegs {
    if chamber_for(mark_between(lines, peg, peg)) is some(chamber) { _ = drawn.hang(chamber, peg) }
  }

  for gap in grid.gaps {
    if bore_for(mark_between(lines, gap.from, gap.to)) is some(bore) { drawn.lay_tube(gap, bore) }
  }

  drawn
}

// Pegs are two characters apart, so the sum of two pegs' positions is the point halfway between
// them.
fn mark_between(lines: [Str], a: Peg, b: Peg) -> u8 {
  line = lines.get(a.row + b.row) else return ' '
  line.bytes.get(a.column + b.column) else ' '
}
