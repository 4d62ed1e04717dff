// The picture of the home.
import ./game
import ./picture/contents { Bedding, Droppings, Seeds }
import ./picture/critter
import ./picture/habitat { Habitat }
import ./picture/labels { Labels }
import ./picture/layout
import ./picture/scenery { Scenery }
import ./rules/home { Home }

pub view Board() {
  <div class="board">
    <svg
      viewBox="0 0 {layout.width} {layout.height}"
      role="group"
      aria-label="{game.hamster.title}'s home"
    >
      <Scenery/>
      <ByDay shown={game.current}/>
    </svg>
  </div>
}

view ByDay(shown: Home) {
  <Habitat built={shown.plan}/>
  <g aria-hidden="true">
    <Bedding built={shown.plan} bedding={shown.bedding}/>
    <g
      class="sleeper"
      transform="{layout.place(shown.sleeping_at())} translate({if shown.sleeping_at() == shown.plan.cage() { 18 } else { 0 }} 14)"
    >
      <critter.Asleep hamster={shown.hamster}/>
    </g>
    <Seeds built={shown.plan} seeds={shown.seeds}/>
    <Droppings built={shown.plan} droppings={shown.traces.droppings}/>
  </g>
  <Labels built={shown.plan} signs={shown.signs} uses={shown.traces.scents}/>
}
