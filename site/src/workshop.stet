// Remodeling: which tool is in hand, and what it does to a peg or a gap. drag.stet follows the
// pointer that uses it.
import ./drag
import ./game
import ./playback
import ./rules/grid { Gap, Peg }
import ./rules/home { Change }
import ./rules/parts { Bore, Chamber }

pub type Tool = hand | tube(Bore) | remover | hanger(Chamber)

pub fn Tool.hint(self) -> Text {
  match self {
    :hand => "Click a chamber to look inside, or drag it to another peg."
    :tube(:wide) => "Drag from peg to peg. Wide tubes fit full cheeks, but let in a draft."
    :tube(:narrow) =>
      "Drag from peg to peg. Narrow tubes let in no draft, but full cheeks get stuck."
    :remover => "Click a tube or a chamber to put it back in the kit."
    :hanger(chamber) => "Click a peg to hang {chamber.phrase()} there."
  }
}

pub fn Tool.works_on_gaps(self) -> Bool { self is :tube(_) | :remover }

pub var tool = Tool.hand
var picked: Chamber? = none

pub live selected: Chamber? = if @picked is some(chamber)
    and game.current.plan.chambers.has(chamber) {
  chamber
} else {
  none
}

task put_tools_away {
  restart on game.hamster, playback.is_night

  put_down()
}

pub fn choose(chosen: Tool) {
  drag.cancel()
  @tool = chosen
}

pub fn put_down() {
  choose(:hand)
  @picked = none
}

pub fn select(chamber: Chamber?) { @picked = chamber }

pub fn use_on_peg(peg: Peg) {
  here = game.current.plan.chamber_at(peg)
  match @tool {
    :hanger(chamber) => if game.make([:hang(chamber, peg)]) { (@tool, @picked) = (:hand, chamber) }
    :remover => game.make([:take_down(here else return)])
    else => @picked = here
  }
}

pub fn use_on_gap(gap: Gap) { game.make(changes_along([gap])) }

// Does from the keyboard what a drag to the next peg would.
pub fn nudge(from: Peg, to: Peg) -> Bool {
  if @tool == :hand and game.current.plan.chamber_at(from) is some(chamber) {
    return game.make([:hang(chamber, to)])
  }

  game.make(changes_along(from.gaps_to(to)))
}

pub fn changes_along(gaps: [Gap]) -> List<Change> {
  match @tool {
    :tube(bore) => gaps.map(gap => Change.lay(gap, bore))
    :remover => gaps.map(gap => Change.lift(gap))
    else => []
  }
}
