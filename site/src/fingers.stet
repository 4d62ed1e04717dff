// Whether a touch drags, or is left to the browser to scroll and zoom. A `touch-action` style can't
// decide that, since Chromium ignores it on the shapes in an <svg>, and it's settled before a late
// second finger lands.
import browser

// Keeps a move from the browser, unless a second finger is down. Then the browser takes the touch
// over, and its pointercancel ends the drag.
pub fn hold_if_alone(moved: EventHandle) {
  if not are_several(moved) { browser.event_of(moved)?.prevent_default() }
}

pub fn are_several(touched: EventHandle) -> Bool {
  browser.event_of(touched)?.as<TouchEvent>() is some(touch) and touch.touches.size > 1
}
