// A lens shows one measure on every chamber at once, so that it can be watched while remodeling.
import ./picture/layout
import ./rules/grid { Peg }
import ./rules/plan { Plan }
import ./rules/reasons
import ./rules/survey { Room }
import ./rules/weather { Weather }

table Lens | title: Str {
  darkness | "Darkness"
  draft    | "Draft"
  traffic  | "Traffic"
  distance | "Distance"
}

var lens: Lens? = none

pub view LensPicker() {
  <div class="lenses" role="group" aria-label="Measure">
    <span class="muted">"Measure"</span>
    for each in Lens.all {
      <button
        class="small {each.name}"
        aria-pressed={@lens == each}
        on.click={@lens = if @lens == each { none } else { each }}
      >
        {each.title}
      </button>
    }
  </div>
}

pub view Readings(built: Plan, sky: Weather) {
  if @lens is some(chosen) {
    <g class="readings {chosen.name}" aria-hidden="true">
      for peg in grid.pegs key peg.name() {
        <g data-peg={peg.name()} transform={layout.place(peg)}>
          if built.chamber_at(peg) is some(chamber) {
            <circle cy="-14" r="24"/>
            <text class="level" y="-4">
              {level(chosen, survey.room(built, chamber, sky), built.cage())}
            </text>
          } else if from_place(chosen, peg, sky) != 0 {
            <text class="bonus" y="-16">{reasons.with_sign(from_place(chosen, peg, sky))}</text>
          }
        </g>
      }
    </g>
  }
}

fn level(chosen: Lens, room: Room, cage: Peg) -> Text {
  match chosen {
    :darkness => "{room.darkness}"
    :draft => "{room.draft}"
    :traffic => "{room.traffic}"
    :distance => room.distances.get(cage).map(tubes => "{tubes}") else "–"
  }
}

// What a bare peg would add to any chamber that was hung there.
fn from_place(chosen: Lens, peg: Peg, sky: Weather) -> Int {
  match chosen {
    :darkness => survey.gloom(peg) + sky.adds(:darkness, peg)
    :draft => survey.breeze(peg) + sky.adds(:draft, peg)
    :traffic => sky.adds(:traffic, peg)
    :distance => 0
  }
}
