import test_tabs { BrowserTab, css, open_blank_tab }
import ./rules/helpers
import ./steps { pick_tube, shows_tube, stored_text }

with test_tabs

fn open_phone(width: Int, height: Int) -> BrowserTab {
  tab = open_blank_tab(browser: "{width}")
  tab.add_touch_screen()
  tab.resize(width, height)
  tab.visit("/")
  tab
}

fn scrolled(tab: BrowserTab) -> F64 { -tab.bounding_box(css("html")).y }

// Swipes on the wall at the board's left, from the middle of the screen, until a button is in view.
fn swipe_to(tab: BrowserTab, button: Str, height: F64) {
  for _ in 0..10 {
    box = tab.bounding_box(button)
    if 0.0 <= box.y and box.y + box.height <= height { return }
    from = scrolled(tab) + height / 2.0
    tab.finger_down(css("html"), 12.0, from)
    tab.finger_move(css("html"), 12.0, from + if box.y < 0.0 { 100.0 } else { -100.0 })
    tab.finger_up()
  }

  panic("{button} is out of reach")
}

test "on a phone held sideways, swipes get from the board to Lights out, and back to the tools" {
  set_time_limit(4m)
  for (width, height) in [(640, 360), (568, 320)] {
    tab = open_phone(width, height)
    for (key, below, above) in [
      ("1", "Lights out", "Move"), ("2", "Lights out", "Move"), ("4", "Lights out", "Move"),
      ("n", "Skip to morning", "Pause"),
    ] {
      tab.press(key)
      saved = stored_text(tab)
      tab.scroll_by(above, 0.0, 168.0 - scrolled(tab))
      expect scrolled(tab) == 168.0
      swipe_to(tab, below, F64(height))
      swipe_to(tab, above, F64(height))
      expect stored_text(tab) == saved and (key == "n" or tab.is_disabled("Undo"))
    }
  }
}

test "spreading two fingers from the box leaves the home as it was" {
  tab = steps.open_home(helpers.pleased_biscuit())
  tab.resize(390, 664)

  // The box is at (345, 425), and 70 pixels are 180 of the picture's units.
  board = css(".board > svg")
  tab.finger_down(board, 345.0, 425.0)
  tab.finger_down(board, 525.0, 425.0, finger: 2)
  tab.finger_move(board, 195.0, 425.0)
  tab.finger_move(board, 675.0, 425.0, finger: 2)
  tab.finger_up()
  tab.finger_up(finger: 2)
  expect tab.is_visible("Cardboard box at B3") and tab.is_visible("Wheel at A3")
  expect tab.is_visible("Home, sweet home")
}

test "one finger lays a tube, rubs it out, and moves and hangs chambers, without scrolling" {
  tab = open_phone(390, 664)
  pick_tube(tab, "Narrow")
  drag_finger(tab, css("#peg-A1"), "A2")
  expect shows_tube(tab, "A1–A2", "narrow")
  tab.tap("Remove")
  drag_finger(tab, css("#peg-A2"), "A1")
  expect not shows_tube(tab, "A1–A2", "narrow")
  tab.tap("Move")
  drag_finger(tab, "Glass tower at B1", "C1")
  drag_finger(tab, "Hang the cardboard box", "B3")
  expect tab.is_visible("Glass tower at C1") and tab.is_visible("Cardboard box at B3")
}

fn drag_finger(tab: BrowserTab, from: Str, peg: Str) {
  tab.finger_down(from, 20.0, 20.0)
  tab.finger_move(css("#peg-{peg}"), 20.0, 20.0)
  tab.finger_up()
  expect scrolled(tab) == 0.0
}

test "a swipe scrolls from wherever the tool in hand has nothing to drag" {
  set_time_limit(3m)
  (tab, board) = (open_phone(390, 664), css(".board > svg"))
  wall = (1050.0, 425.0)
  corner = (870.0, 350.0)
  cage = (495.0, 425.0)
  bare_peg = (945.0, 425.0)
  tower = (345.0, 125.0)
  swipes: List<(Text, List<(F64, F64)>)> = [
    ("Move", [wall, corner, cage, bare_peg]),
    ("Wide tubes, 3 left", [wall]),
    ("Remove", [wall]),
    ("Hang the cardboard box", [wall, corner, cage, bare_peg, tower]),
    ("Lights out", [wall, corner, cage, bare_peg, tower]),
  ]
  for (button, starts) in swipes {
    tab.tap(button)
    saved = stored_text(tab)
    for (x, y) in starts {
      tab.scroll_by(css(".caption"), 0.0, -1000.0)
      expect scrolled(tab) == 0.0
      tab.finger_down(board, x, y)
      tab.finger_move(board, x, y - 150.0)
      tab.finger_up()
      expect scrolled(tab) > 30.0 and stored_text(tab) == saved
    }
  }
}
