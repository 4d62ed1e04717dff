// The owner's signs go at a chamber's top left, and the hamster's paw marks at its bottom right.
// Each corner between pegs has one stack of them, which starts below the seed counts.
import ../rules/choice { Choice }
import ../rules/grid { Peg }
import ../rules/parts { Chamber }
import ../rules/plan { Plan }
import ../rules/tastes { Role }
import ./layout

const stack_top = 83
const stack_step = 33

// At the board's sides a stack moves in, since a phone shows no more of the wall than that.
const inset = 17

pub view Labels(built: Plan, signs: Choice, uses: Map<Role, Chamber>) {
  for chamber, peg in built.chambers key chamber.name {
    marks = marks_at(built, uses, peg)
    <g class="labels" data-room={chamber.name} transform={layout.place(peg)} aria-hidden="true">
      for i, role in signs.roles_of(chamber) key i {
        <g transform={sign_place(built, uses, peg, i)}><Sign role={role}/></g>
      }
      for i, role in marks key i {
        <g transform={mark_place(peg, i)}>
          <PawMark role={role} is_agreed={signs.of(role) == chamber}/>
        </g>
      }
      if marks.first() is some(role) { <Paw is_agreed={signs.of(role) == chamber}/> }
    </g>
  }
}

fn marks_at(built: Plan, uses: Map<Role, Chamber>, peg: Peg?) -> List<Role> {
  chamber = built.chamber_at(peg else return []) else return []
  Role.all.filter(role => uses.get(role) == chamber)
}

fn mark_place(peg: Peg, i: Int) -> Text {
  x = layout.pitch / 2 - (if peg.column == grid.columns - 1 { inset } else { 0 })
  "translate({x} {stack_top + stack_step * i})"
}

// Signs go under the paw marks of the chamber that shares their corner.
fn sign_place(built: Plan, uses: Map<Role, Chamber>, peg: Peg, i: Int) -> Text {
  x = (if peg.column == 0 { inset } else { 0 }) - layout.pitch / 2
  above = marks_at(built, uses, Peg.at(peg.column - 1, peg.row - 1)).size
  "translate({x} {stack_top - layout.pitch + stack_step * (above + i)})"
}

// The tail says which chamber it belongs to, when there is one on each side.
view Sign(role: Role) {
  <g class="sign {role.name}">
    <polygon points="26,10 44,21 42,10"/>
    <rect x="-49" y="-12" width="98" height="24" rx="4"/>
    <circle cy="-12" r="3.5"/>
    <text>{role.title}</text>
  </g>
}

view PawMark(role: Role, is_agreed: Bool) {
  <g class="paw-mark {role.name}" class.agreed={is_agreed}>
    <rect x="-49" y="-12" width="98" height="24" rx="12"/>
    <text>{role.word()}</text>
  </g>
}

// It joins a stack of paw marks to their chamber, to the right of the seed count.
view Paw(is_agreed: Bool) {
  <g class="paw-print" class.agreed={is_agreed} transform="translate(61 57)">
    <circle r="14"/>
    <path d="M 0 4 h 0 M -7 -1 h 0 M -3 -6 h 0 M 3 -6 h 0 M 7 -1 h 0 M -2 4 h 4 l -2 -2 Z"/>
  </g>
}
