// The owner's signs go at a chamber's top left, and the hamster's paw marks at its bottom right.
import ../rules/choice { Choice }
import ../rules/parts { Chamber }
import ../rules/plan { Plan }
import ../rules/tastes { Role }
import ./layout

pub view Labels(built: Plan, signs: Choice, uses: Map<Role, Chamber>) {
  for chamber, peg in built.chambers key chamber.name {
    <g class="labels" data-room={chamber.name} transform={layout.place(peg)} aria-hidden="true">
      for i, role in signs.roles_of(chamber) key i {
        <g transform="translate(-68 {-58 - 26 * i}) rotate(-7)"><Sign role={role}/></g>
      }
      for i, role in Role.all.filter(role => uses.get(role) == chamber) key i {
        <g transform="translate(76 {60 + 25 * i})">
          <PawMark role={role} is_agreed={signs.of(role) == chamber}/>
        </g>
      }
    </g>
  }
}

view Sign(role: Role) {
  <g class="sign">
    <rect x="-44" y="-12" width="88" height="25" rx="4"/>
    <circle cy="-12" r="3.5"/>
    <text y="6">{role.title}</text>
  </g>
}

// The tail says which chamber it belongs to, when there is one on each side.
view PawMark(role: Role, is_agreed: Bool) {
  <g class="paw-mark" class.agreed={is_agreed}>
    <polygon points="-44,-4 -52,-26 -28,-10"/>
    <rect x="-47" y="-12" width="100" height="24" rx="12"/>
    <path d="M -33 4 h 0 M -39 -1 h 0 M -35 -5 h 0 M -30 -5 h 0 M -27 -1 h 0 M -35 3 h 4 l -2 -2 Z"/>
    <text x="13" y="5">{role.word()}</text>
  </g>
}
