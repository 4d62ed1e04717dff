// The tubes and chambers of a floor plan.
import ../rules/grid { Gap }
import ../rules/parts { Bore, Chamber }
import ../rules/plan { Plan }
import ./chambers
import ./layout

pub view Habitat(built: Plan, is_wheel_spinning: Bool = false) {
  <g aria-hidden="true">
    for peg in grid.pegs key peg.name() {
      <circle class="peg" r="7" transform={layout.place(peg)}/>
    }

    // All the walls go under all the insides, so that tubes open into each other where they meet.
    <Tubes built={built} layer="wall"/>
    <Tubes built={built} layer="inside"/>
    for gap, bore in built.tubes key gap.name() { <Collar gap={gap} bore={bore}/> }
    for chamber, peg in built.chambers key chamber.name {
      <g class="chamber" data-chamber={chamber.name} transform={layout.place(peg)}>
        <chambers.Shell chamber={chamber} is_spinning={is_wheel_spinning}/>
        if built.covered.has(chamber) { <chambers.Blanket/> }
      </g>
    }
  </g>
}

view Tubes(built: Plan, layer: Literal) {
  for bore in Bore.all {
    for gap in grid.gaps.filter(gap => built.tubes.get(gap) == bore) key gap.name() {
      <path
        class="tube tube-{layer} {bore.name}"
        data-gap={gap.name()}
        d="M {layout.x(gap.from)} {layout.y(gap.from)} L {layout.x(gap.to)} {layout.y(gap.to)}"
      />
    }
  }
}

// The ribs and the ring halfway along a tube.
view Collar(gap: Gap, bore: Bore) {
  live radius = if bore == :wide { 24 } else { 13 }

  <g class="collar {bore.name}" transform={layout.along(gap)}>
    <path
      class="ribs"
      d="M -32 {-@radius} q 6 {@radius} 0 {2 * @radius} M 28 {-@radius} q 6 {@radius} 0 {2 * @radius}"
    />
    <path class="shine" d="M -52 {7 - @radius} H 52"/>
    <rect x="-6" y={-@radius - 6} width="12" height={2 * @radius + 12} rx="5"/>
  </g>
}
