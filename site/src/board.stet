// The picture of the home.
import ./drag
import ./game
import ./handles { Handles }
import ./lens { Readings }
import ./picture/contents { Contents }
import ./picture/critter
import ./picture/habitat { Habitat }
import ./picture/labels { Labels }
import ./picture/layout
import ./picture/places { Thing }
import ./picture/pose
import ./picture/scenery { Bunting, Scenery }
import ./playback
import ./rules/home { Home }
import ./rules/night { Night }
import ./rules/trail { Trail }
import ./rules/weather { weather_on }

pub view Board() {
  live weekday = if playback.watched is some(shown) {
    shown.evening.outlook.weekday
  } else {
    game.current.weekday()
  }

  <div class="board" class.at-night={playback.is_night}>
    <svg
      viewBox="0 0 {layout.width} {layout.height}"
      role="group"
      aria-label="{game.hamster.title}'s home"
      on.pointermove={drag.move_on_board(event)}
      on.pointerup={drag.release_on_board(event)}
      on.pointercancel={drag.cancel()}
      on.touchmove={drag.slide_on_board(event.handle)}
    >
      <Scenery sky={weather_on(@weekday)}/>
      if playback.watched is some(shown) {
        <ByNight shown={shown}/>
      } else {
        <ByDay shown={drag.preview}/>
      }
    </svg>
  </div>
}

view ByDay(shown: Home) {
  <Habitat built={shown.plan}/>
  <g aria-hidden="true">
    <Contents
      built={shown.plan}
      bedding={shown.bedding}
      seeds={shown.seeds}
      droppings={shown.traces.droppings}
    />
  </g>
  if game.is_agreed { <Bunting/> }
  <Handles/>
  <Labels built={shown.plan} signs={shown.signs} uses={shown.traces.scents}/>
  <Sleeper shown={shown}/>
  <Readings built={shown.plan} sky={shown.weather()}/>
}

// She's drawn over what's in her room, and the labels round it, so that nothing covers her face.
view Sleeper(shown: Home) {
  live peg = shown.sleeping_at()
  live is_corner_used = shown.plan.chamber_at(@peg) is some(room)
    and (shown.plan.potty == room or shown.traces.droppings.has(room))
  live thing: Thing = if @is_corner_used { :sleeper_by_used_corner } else { :sleeper }

  <g class="sleeper" aria-hidden="true" transform={places.of(@thing, shown.plan, @peg)}>
    <critter.Asleep hamster={shown.hamster}/>
  </g>
}

view ByNight(shown: Night) {
  live built = shown.trail.plan
  live beat = shown.trail.beats[playback.index]
  live has_used_toilet = shown.trail.beats[..=playback.index].any(past => past.act == :relieve)
  live traces = if @has_used_toilet { shown.traces_at_dawn() } else { shown.evening.outlook.traces }

  <g class="dimmed"><Habitat built={@built} is_wheel_spinning={@beat.act == :run}/></g>
  <g aria-hidden="true">
    <Contents
      built={@built}
      bedding={@beat.bedding}
      seeds={@beat.seeds}
      droppings={@traces.droppings}
    />
    <Runner steps={shown.trail}/>
  </g>
}

view Runner(steps: Trail) {
  live beat = steps.beats[playback.index]
  live now = pose.at(steps, playback.index, playback.part)

  <g class="runner" transform="translate({@now.x.to_fixed(0)} {@now.y.to_fixed(0)})">
    <circle r="80" fill="url(#glow)"/>
    <g
      class="turn"
      style.rotate="{@now.tilt}deg"
      class.left={@now.facing < 0}
      class.squeezed={@now.is_squeezed}
    >
      if @beat.act == :sleep {
        <critter.Asleep hamster={steps.hamster}/>
      } else {
        <critter.Awake hamster={steps.hamster} load={@beat.load()} gait={@now.gait}/>
      }
    </g>
    if pose.thought_for(@beat.act) is some(word) {
      <g class="thought">
        <path d="M -18 -76 h 44 a 16 16 0 0 1 0 32 h -12 l -10 12 l -2 -12 h -20 a 16 16 0 0 1 0 -32"/>
        <text x="4" y="-54">{word}</text>
      </g>
    }
  </g>
}
