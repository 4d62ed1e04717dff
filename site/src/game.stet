// The game on show, and what the player can do to it. Each change is saved as it's made.
import storage
import extra/undo
import widgets/toasts
import ./damage
import ./refusals
import ./rules/home { Change, Home, Refusal }
import ./rules/tastes { Hamster }
import ./rules/wishes
import ./saved { Saved, read_save }

const save_key = "floor-plan"

live saved =
  storage.slot(save_key, Saved {}, from_text: read_save, on.outside_change: @history.clear())

// Only today's changes can be undone.
var history = undo.History<Home>.new(max_steps: 200)

pub live can_undo = @history.can_undo()
pub live can_redo = @history.can_redo()

pub live hamster = @saved.value.hamster
pub live current = @saved.value.visited_home()
pub live last_night = @current.replay()
pub live records = @saved.value.records
pub live best_weeks = @saved.value.best_weeks
pub live is_save_unreadable = @saved.is_unreadable
pub live losses = @saved.value.losses

// `@current.is_agreed()` would work last night out a second time.
pub live is_agreed = wishes.is_agreed(@current, @last_night)

// The home on show belongs to the hamster who is being visited.
tested claim @current.hamster == @hamster

pub fn visit(chosen: Hamster) {
  @history.clear()
  change_save(it => it.hamster = chosen)
}

pub fn start_over() {
  @history.clear()
  save(Home(@hamster))
}

// Returns false if no night was played.
pub fn lights_out() -> Bool { make_for_good(it => it.lights_out()) }

pub fn start_week() { make_for_good(it => it.start_week()) }

pub fn give_up_week() { make_for_good(it => it.give_up_week()) }

// Takes a step that Undo doesn't reach back past, and returns false if it wasn't taken.
fn make_for_good(step: fn(edit Home) fails Refusal) -> ignorable Bool {
  var changed = copy @current
  step(edit changed) catch why {
    refusals.tell(why)
    return false
  }

  @history.clear()
  save(changed)
}

// Makes the changes as one step, and returns false if one of them was refused.
pub fn make(changes: [Change]) -> ignorable Bool {
  var changed = copy @current
  refusal = changed.apply_all(changes)
  if changed != @current {
    @history.record(@current)
    if not save(changed) { return false }
  }

  if refusal is some(why) { refusals.tell(why) }
  refusal is none
}

pub fn undo_change() {
  var changed = copy @current
  if @history.undo(edit changed) { save(changed) }
}

pub fn redo_change() {
  var changed = copy @current
  if @history.redo(edit changed) { save(changed) }
}

// Every change to a home goes through here. It returns false, and keeps what's saved, if another
// tab has changed the home on show.
fn save(changed: Home) -> ignorable Bool {
  shown = copy @current
  is_up_to_date = change_save(it => {
    if it.visited_home() != shown { return false }
    it.keep(changed)
    true
  })

  if not is_up_to_date { catch_up() }
  is_up_to_date
}

// The slot has read the other tab's save by now, and Undo would erase that tab's work.
fn catch_up() {
  @history.clear()
  toasts.show("The game had moved on in another tab. Take a look, and try again.", kind: :warning)
}

fn change_save<R: Owned>(make_change: pure fn(edit Saved) -> R) -> R {
  damage.keep_aside(save_key, @losses)
  @saved.change(it => {
    it.losses = Set()
    make_change(edit it)
  })
}
