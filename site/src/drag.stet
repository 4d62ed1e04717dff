// Follows a mouse, a pen or a finger from its press to its release: first on the board, then from
// the tray, and last how touches are shared with the browser. The views only pass their events on.
import browser
import page
import ./game
import ./picture/layout
import ./rules/grid { Gap, Peg }
import ./rules/home { Change, Home }
import ./rules/parts { Chamber }
import ./workshop

type Spot = peg(Peg) | gap(Gap)

// How far a press has got. One that begins on a gap is under way at once.
type Progress = on_first_peg | under_way | reached_next_peg

// A press on the board changes nothing until it's let go. `at` is the last peg that it reached, or
// else where it began.
data Press {
  pointer: Int,
  at: Spot,
  progress: Progress,
  carried: Chamber? = none,
  changes: List<Change> = [],
}

var press: Press? = none

// The browser sends a click after every press, but only one that stayed on its peg should count.
var ignores_next_click = false

// The home as it would be if the press ended now.
pub live preview = with_changes(game.current, @press?.changes else [])

fn with_changes(take changed: Home, changes: [Change]) -> Home {
  changed.apply_all(changes)
  changed
}

pub fn press_peg(peg: Peg, event: PointerEvent) {
  carried = if workshop.tool == :hand { game.current.plan.chamber_at(peg) } else { none }
  begin(Press { pointer: event.id, at: :peg(peg), progress: :on_first_peg, carried }, event)
}

pub fn press_gap(gap: Gap, event: PointerEvent) {
  changes = workshop.changes_along([gap])
  begin(Press { pointer: event.id, at: :gap(gap), progress: :under_way, changes }, event)
}

// A second finger can't begin a press of its own.
fn begin(take begun: Press, event: PointerEvent) {
  if not is_main_button(event) or (@press is some(press) and press.pointer != event.id) { return }
  @ignores_next_click = false
  @press = begun
}

// A finger and a pen's tip count as that button too.
fn is_main_button(event: PointerEvent) -> Bool { event.button == 0 }

pub fn move_on_board(event: PointerEvent) {
  var moved = copy (@press else return)
  near = peg_near(event)
  if moved.pointer != event.id or (moved.at is :peg(last) and last == near) { return }
  if near is some(peg) {
    if moved.carried is some(chamber) {
      moved.changes = [:hang(chamber, peg)]
    } else {
      moved.changes += workshop.changes_along(moved.at.gaps_to(peg))
    }

    (moved.at, moved.progress) = (:peg(peg), :reached_next_peg)
  } else if moved.progress == :on_first_peg {
    moved.progress = :under_way
  }

  @press = moved
}

// It's none between pegs, or off the board. The event gives pixels on the screen, and the picture
// may be drawn at any size.
fn peg_near(on_board: PointerEvent) -> Peg? {
  scale = F64(layout.width) / on_board.width
  layout.peg_near(on_board.x * scale, on_board.y * scale)
}

// A gap is left by the end that's nearer the goal.
fn Spot.gaps_to(self, goal: Peg) -> List<Gap> {
  match self {
    :peg(peg) => peg.gaps_to(goal)
    :gap(gap) => {
      (one_way, other_way) = (gap.from.gaps_to(goal), gap.to.gaps_to(goal))
      if one_way.size < other_way.size { one_way } else { other_way }
    }
  }
}

pub fn release_on_board(event: PointerEvent) {
  if @press?.pointer != event.id { return }
  ended = @press.take() else return
  @ignores_next_click = ended.progress != :on_first_peg
  game.make(ended.changes)
}

pub fn cancel() {
  if @press.take() is not none { @ignores_next_click = true }
}

pub fn click_peg(peg: Peg) {
  if not replace(edit @ignores_next_click, false) { workshop.use_on_peg(peg) }
}

pub fn click_gap(gap: Gap) {
  if not replace(edit @ignores_next_click, false) { workshop.use_on_gap(gap) }
}

// A drag from the tray needs no Press, since its chamber becomes the tool in hand.
pub fn press_tray(chamber: Chamber, event: PointerEvent) {
  if is_main_button(event) { workshop.choose(:hanger(chamber)) }
}

// The browser sends a mouse's release to the peg that it's over, and a finger's back to the tray. A
// pen's may go to either. A press that began on the board has brought nothing from the tray.
pub fn release_on_peg(peg: Peg, event: PointerEvent) {
  if not event.touch and @press is none { drop_from_tray(peg, event) }
}

pub fn release_on_tray(chamber: Chamber, event: PointerEvent) {
  if (event.touch or event.pen) and workshop.tool == :hanger(chamber) {
    drop_from_tray(peg_under(event) else return, event)
  }
}

fn drop_from_tray(peg: Peg, event: PointerEvent) {
  if is_main_button(event) and workshop.tool is :hanger(_) { workshop.use_on_peg(peg) }
}

// The peg whose handle a pointer is over, whichever element its event went to.
fn peg_under(event: PointerEvent) -> Peg? {
  tip = page.Rect { x: event.client_x, y: event.client_y, width: 1.0, height: 1.0 }
  grid.pegs.first_where(peg => page.rect("#peg-{peg.name()}")?.overlaps(tip) == true)
}

// One finger drags if it starts on something that the tool in hand can drag from. Any other touch
// is left to the browser, to scroll and zoom. A `touch-action` style can't decide that, since
// Chromium ignores it on the shapes in an <svg>, and it's settled before a late second finger
// lands.
pub fn slide_on_board(touched: EventHandle) {
  held = @press else return
  has_loose_chamber = held.carried is some(chamber) and chamber != :cage
  if has_loose_chamber or workshop.tool.works_on_gaps() { hold_if_alone(touched) }
}

pub fn slide_from_tray(touched: EventHandle) { hold_if_alone(touched) }

// Keeps a move from the browser, unless a second finger is down. Then the browser takes the touch
// over, and its pointercancel ends the drag.
fn hold_if_alone(touched: EventHandle) {
  if not are_several(touched) { browser.event_of(touched)?.prevent_default() }
}

// Two fingers that land together never remodel, even if they stay too still to scroll or zoom. Once
// a drag has reached the next peg, a second finger may be only a brush.
pub fn touch_anywhere(touched: EventHandle) {
  if are_several(touched) and @press?.progress != :reached_next_peg { cancel() }
}

fn are_several(touched: EventHandle) -> Bool {
  browser.event_of(touched)?.as<TouchEvent>() is some(touch) and touch.touches.size > 1
}
