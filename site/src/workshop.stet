// Remodeling: which tool is in hand, and what a click, a drag or a key does with it.
import ./game
import ./playback
import ./rules/grid { Gap, Peg }
import ./rules/home { Change, Home }
import ./rules/parts { Bore, Chamber }

pub type Tool = hand | tube(Bore) | remover | hanger(Chamber)

pub fn Tool.hint(self) -> Text {
  match self {
    :hand => "Click a chamber to look inside, or drag it to another peg."
    :tube(:wide) => "Drag from peg to peg. Wide tubes fit full cheeks, but let in a draft."
    :tube(:narrow) =>
      "Drag from peg to peg. Narrow tubes let in no draft, but full cheeks get stuck."
    :remover => "Click a tube or a chamber to put it back in the kit."
    :hanger(chamber) => "Click a peg to hang {chamber.phrase()} there."
  }
}

pub fn Tool.works_on_gaps(self) -> Bool { self is :tube(_) | :remover }

type Spot = peg(Peg) | gap(Gap)

// A drag changes nothing until it's let go. `at` is the last peg that it reached, or else the gap
// where it began. It's only a click for as long as it stays on the peg that was pressed.
data Drag {
  pointer: Int,
  at: Spot,
  is_click: Bool,
  has_reached_peg: Bool = false,
  carried: Chamber? = none,
  changes: List<Change> = [],
}

pub var tool = Tool.hand
var picked: Chamber? = none
var drag: Drag? = none

// The browser sends a click at the end of a drag, which mustn't count as one.
var has_just_dragged = false

pub live selected: Chamber? = if @picked is some(chamber)
    and game.current.plan.chambers.has(chamber) {
  chamber
} else {
  none
}

// Whether the press began on something that the tool in hand can drag from.
pub live is_dragging = @drag is some(drag)
  and (@tool.works_on_gaps() or (drag.carried is not none and drag.carried != :cage))

// The home as it would be if the drag ended now.
pub live preview = with_changes(game.current, @drag?.changes else [])

fn with_changes(take changed: Home, changes: [Change]) -> Home {
  changed.apply_all(changes)
  changed
}

task put_tools_away {
  restart on game.hamster, playback.is_night

  put_down()
}

pub fn choose(chosen: Tool) {
  cancel_drag()
  @tool = chosen
}

pub fn put_down() {
  choose(:hand)
  @picked = none
}

pub fn select(chamber: Chamber?) { @picked = chamber }

pub fn click_peg(peg: Peg) {
  if not replace(edit @has_just_dragged, false) { use_on_peg(peg) }
}

pub fn use_on_peg(peg: Peg) {
  here = game.current.plan.chamber_at(peg)
  match @tool {
    :hanger(chamber) => if game.make([:hang(chamber, peg)]) { (@tool, @picked) = (:hand, chamber) }
    :remover => game.make([:take_down(here else return)])
    else => @picked = here
  }
}

pub fn click_gap(gap: Gap) {
  if not replace(edit @has_just_dragged, false) { use_on_gap(gap) }
}

pub fn use_on_gap(gap: Gap) { game.make(changes_along([gap])) }

// Does from the keyboard what a drag to the next peg would.
pub fn nudge(from: Peg, to: Peg) -> Bool {
  if @tool == :hand and game.current.plan.chamber_at(from) is some(chamber) {
    return game.make([:hang(chamber, to)])
  }

  game.make(changes_along(from.gaps_to(to)))
}

fn changes_along(gaps: [Gap]) -> List<Change> {
  match @tool {
    :tube(bore) => gaps.map(gap => Change.lay(gap, bore))
    :remover => gaps.map(gap => Change.lift(gap))
    else => []
  }
}

pub fn press_peg(peg: Peg, pointer: Int) {
  carried = if @tool == :hand { game.current.plan.chamber_at(peg) } else { none }
  begin(Drag { pointer, at: :peg(peg), is_click: true, carried })
}

pub fn press_gap(gap: Gap, pointer: Int) {
  begin(Drag { pointer, at: :gap(gap), is_click: false, changes: changes_along([gap]) })
}

// A second finger can't begin a drag of its own.
fn begin(take begun: Drag) {
  if @drag is some(drag) and drag.pointer != begun.pointer { return }
  @has_just_dragged = false
  @drag = begun
}

// Two fingers that land together never remodel, even if they stay too still to scroll or zoom.
pub fn add_finger() {
  if @drag?.has_reached_peg == false { cancel_drag() }
}

// `near` is none while the pointer is between pegs, or off the board.
pub fn drag_to(near: Peg?, pointer: Int) {
  var moved = copy (@drag else return)
  if moved.pointer != pointer or (moved.at is :peg(last) and last == near) { return }
  moved.is_click = false
  if near is some(peg) {
    if moved.carried is some(chamber) {
      moved.changes = [:hang(chamber, peg)]
    } else {
      moved.changes += changes_along(moved.at.gaps_to(peg))
    }

    (moved.at, moved.has_reached_peg) = (:peg(peg), true)
  }

  @drag = moved
}

// A gap is left by the end that's nearer the goal.
fn Spot.gaps_to(self, goal: Peg) -> List<Gap> {
  match self {
    :peg(peg) => peg.gaps_to(goal)
    :gap(gap) => {
      (one_way, other_way) = (gap.from.gaps_to(goal), gap.to.gaps_to(goal))
      if one_way.size < other_way.size { one_way } else { other_way }
    }
  }
}

pub fn release(pointer: Int) {
  if @drag?.pointer != pointer { return }
  ended = @drag.take() else return
  @has_just_dragged = not ended.is_click
  game.make(ended.changes)
}

// A mouse's press that ends on a peg, without having begun on the board, has brought a chamber from
// the tray.
pub fn drop_from_tray(peg: Peg) {
  if @drag is none and @tool is :hanger(_) { use_on_peg(peg) }
}

pub fn cancel_drag() {
  if @drag.take() is not none { @has_just_dragged = true }
}
