// The parts of the board that can be pressed. They lie over the picture, and are mostly invisible.
import ./drag
import ./game
import ./picture/layout
import ./rules/grid { Gap, Peg }
import ./workshop

pub view Handles() {
  // Tab stops at just one peg, and the arrow keys go on from there.
  var focused: Peg? = none

  <g
    class.hanging={workshop.tool is :hanger(_)}
    class.removing={workshop.tool == :remover}
    class.laying={workshop.tool is :tube(_)}
  >
    for peg in grid.pegs key peg.name() {
      <PegHandle
        peg={peg}
        is_tab_stop={peg == (@focused else game.current.plan.cage())}
        on.focus={@focused = peg}
      />
    }
    if workshop.tool.works_on_gaps() {
      for gap in grid.gaps key gap.name() { <GapHandle gap={gap}/> }
    }
  </g>
}

// An empty on.pointermove makes the browser follow the pointer, and the board hears those moves.
view PegHandle(peg: Peg, is_tab_stop: Bool, on.focus) {
  live chamber = game.current.plan.chamber_at(peg)

  <rect
    id="peg-{peg.name()}"
    class="peg-handle"
    class.taken={@chamber is not none}
    class.selected={@chamber is not none and @chamber == workshop.selected}
    transform={layout.place(peg)}
    x="-64"
    y="-64"
    width="128"
    height="128"
    rx="30"
    role="button"
    aria-label="{@chamber?.title else "Peg"} at {peg.name()}"
    tabindex={if is_tab_stop { 0 } else { -1 }}
    on.focus={on.focus()}
    on.pointerdown={drag.press_peg(peg, event)}
    on.pointermove={}
    on.pointerup={drag.release_on_peg(peg, event)}
    on.click={drag.click_peg(peg)}
    on.keydown={press_key(peg, event)}
  />
}

view GapHandle(gap: Gap) {
  live tube = game.current.plan.tubes.get(gap)

  <rect
    class="gap-handle"
    class.taken={@tube is not none}
    transform={layout.along(gap)}
    x="-24"
    y="-30"
    width="48"
    height="60"
    rx="12"
    role="button"
    tabindex="-1"
    aria-label={
      if @tube is some(bore) { "{gap.name()}, {bore.name} tube" } else { "{gap.name()}, no tube" }
    }
    on.pointerdown={drag.press_gap(gap, event)}
    on.pointermove={}
    on.click={drag.click_gap(gap)}
    on.keydown.enter={workshop.use_on_gap(gap)}
  />
}

table direction(key: Str) -> (Int, Int)? {
  "ArrowLeft"  => (-1, 0)
  "ArrowRight" => (1, 0)
  "ArrowUp"    => (0, -1)
  "ArrowDown"  => (0, 1)
  else         => none
}

fn press_key(peg: Peg, event: KeyEvent) {
  if event.key is "Enter" | " " {
    event.prevent_default()
    return workshop.use_on_peg(peg)
  }

  (right, down) = direction(event.key) else return
  event.prevent_default()
  next = Peg.at(peg.column + right, peg.row + down) else return
  if not event.shift or workshop.nudge(peg, next) { Window.focus("peg-{next.name()}") }
}
