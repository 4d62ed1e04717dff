// The game as it's kept in this browser: a home for each hamster, and whose is open.
import storage
import extra/undo
import widgets/toasts
import ./rules/home { Change, Home, Refusal }
import ./rules/tastes { Hamster }
import ./rules/wishes
import ./saved { Saved, read_save }

const save_key = "floor-plan"

live saved =
  storage.slot(save_key, Saved {}, from_text: read_save, on.outside_change: @history.clear())

// Only today's changes can be undone.
var history = undo.History<Home>.new(max_steps: 200)

pub live can_undo = @history.can_undo()
pub live can_redo = @history.can_redo()

pub live hamster = @saved.value.hamster
pub live current = kept_home(@saved.value)
pub live last_night = @current.replay()
pub live is_agreed = @last_night is some(last) and wishes.is_agreed(@current, last)
pub live records = @saved.value.records
pub live best_weeks = @saved.value.best_weeks
pub live is_save_unreadable = @saved.is_unreadable
pub live losses = @saved.value.losses

// The home on show belongs to the hamster who is being visited.
tested claim @current.hamster == @hamster

// In a save that was edited by hand, a home may be under the wrong name.
fn kept_home(game: Saved) -> Home {
  claim result.hamster == game.hamster

  if game.homes.get(game.hamster) is some(kept) and kept.hamster == game.hamster { return kept }
  Home(game.hamster)
}

// Every change to a home goes through here, and any of them may be the one that settles it. It
// returns false, and keeps what's saved, if the home on show turns out to be out of date.
fn save(changed: Home) -> ignorable Bool {
  shown = copy @current
  is_settled = changed.replay() is some(last) and wishes.is_agreed(changed, last)
  is_saved = change_save(it => {
    if kept_home(it) != shown { return false }
    it.homes[changed.hamster] = changed
    if is_settled {
      edit record = it.records.get_or_insert(changed.hamster, changed.nights)
      record = min(record, changed.nights)
    }

    if changed.week is some(week) and week.is_over() {
      edit best = it.best_weeks.get_or_insert(changed.hamster, week.stars())
      best = max(best, week.stars())
    }

    true
  })

  if not is_saved {
    @history.clear()
    toasts.show("The game had moved on in another tab. Take a look, and try again.", kind: :warning)
  }

  is_saved
}

fn change_save<R: Owned>(make_change: pure fn(edit Saved) -> R) -> R {
  keep_damaged_text()
  @saved.change(it => {
    it.losses = Set()
    make_change(edit it)
  })
}

// The slot keeps a text aside if none of it could be read, and never in place of an earlier one.
// This does the same if only a part couldn't.
fn keep_damaged_text() {
  text = Storage.get(:local, save_key) else return
  found = read_save(text) else return
  if found.losses.is_empty() { return }

  var aside = "{save_key}.unread", number = 1
  while Storage.get(:local, aside) is some(earlier) and earlier != text {
    number += 1
    aside = "{save_key}.unread.{number}"
  }

  _ = Storage.set(:local, aside, text)

  // A tab that missed the damage hasn't said so yet.
  for loss in found.losses {
    if not @losses.has(loss) { toasts.show(loss.explain(), kind: :warning) }
  }
}

pub fn visit(chosen: Hamster) {
  @history.clear()
  change_save(it => it.hamster = chosen)
}

pub fn start_over() {
  @history.clear()
  save(Home(@hamster))
}

// Returns false if no night was played.
pub fn lights_out() -> Bool {
  var changed = copy @current
  changed.lights_out() catch why {
    toasts.show(explain(why), kind: :warning)
    return false
  }

  @history.clear()
  save(changed)
}

pub fn start_week() {
  var changed = copy @current
  changed.start_week() catch why { return toasts.show(explain(why), kind: :warning) }
  @history.clear()
  save(changed)
}

pub fn give_up_week() {
  var changed = copy @current
  changed.give_up_week()
  @history.clear()
  save(changed)
}

// Makes the changes as one step, and returns false if one of them was refused.
pub fn make(changes: [Change]) -> ignorable Bool {
  var changed = copy @current
  refusal = changed.apply_all(changes)
  if changed != @current {
    @history.record(@current)
    if not save(changed) { return false }
  }

  if refusal is some(why) { toasts.show(explain(why), kind: :warning) }
  refusal is none
}

table explain(refusal: Refusal) -> Str {
  :out_of_tubes(:wide)   => "You're out of wide tubes. Remove one to use it somewhere else."
  :out_of_tubes(:narrow) => "You're out of narrow tubes. Remove one to use it somewhere else."
  :out_of_blankets       => "You have no blanket to spare."
  :peg_taken             => "There's already a chamber on that peg."
  :cage_stays            => "The cage is bolted to the board."
  :heart_set             => "That sign stays where it is. Your heart is set on it."
  :no_such_chamber       => "That chamber isn't on the board."
  :out_of_nights         => "The calendar has run out of nights. Start this home over to play on."
  :too_much_to_count     => "There are too many seeds and tufts to count. Start this home over to play on."
  :not_agreed            => "A week can only start while you both agree on the home."
  :week_is_running       => "A week is already running."
  :out_of_changes        => "A week allows only three changes a day. Put something back to get one again."
  :signs_stay            => "The signs can't be moved during a week."
}

pub fn undo_change() {
  var changed = copy @current
  if @history.undo(edit changed) { save(changed) }
}

pub fn redo_change() {
  var changed = copy @current
  if @history.redo(edit changed) { save(changed) }
}
