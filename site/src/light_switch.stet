// Lights out, by its button or by N. A night starts only on a fresh press, which is one that began
// while Lights out was ready, and isn't a held key's repeat.
import icons { Icon }
import ./game
import ./playback

// A press that's meant for Skip may come half a second after the night has ended.
const wait_until_ready = 750ms

// It's false from the start of a night until a moment after its end, however that came.
var is_ready = true

task get_ready {
  restart on playback.is_night

  if not playback.is_night { await sleep(wait_until_ready) }
  @is_ready = not playback.is_night
}

fn start_night() {
  if @is_ready and game.lights_out() { playback.start() }
}

// A held key is pressed only once. Its repeats are kept from the browser too, which would click the
// button again at each Enter.
fn take_key(event: KeyEvent) -> Bool {
  if event.repeat { event.prevent_default() }
  not event.repeat
}

pub fn press_shortcut(event: KeyEvent) {
  if take_key(event) { start_night() }
}

// One button both starts a night and skips it, so a press counts for what it was when it began.
pub view LightSwitch() {
  var began_too_soon = false

  fn begin_press() { @began_too_soon = not @is_ready }

  fn end_press(event: PointerEvent) {
    was_too_soon = replace(edit @began_too_soon, false)
    if playback.is_night {
      // The second half of a double click on Lights out doesn't skip the night.
      if event.click_count <= 1 { playback.stop() }
    } else if not was_too_soon {
      start_night()
    }
  }

  <button
    class="primary light-switch"
    aria-disabled={not playback.is_night and not @is_ready}
    on.pointerdown={begin_press()}
    on.keydown={if event.key is "Enter" | " " and take_key(event) { begin_press() }}
    on.click={end_press(event)}
  >
    if playback.is_night {
      <Icon name={icons.sunrise}/>"Skip to morning"
    } else {
      <Icon name={icons.moon}/>"Lights out"
    }
  </button>
}
