import test_tabs { BrowserTab, css, open_blank_tab, open_tab }
import ./rules/helpers
import ./steps { pick_tube, press_on, shows_tube, stored_text, tubes_left }

with test_tabs

fn open_phone(width: Int, height: Int) -> BrowserTab {
  tab = open_blank_tab(browser: "{width}")
  tab.add_touch_screen()
  tab.resize(width, height)
  tab.visit("/")
  tab
}

fn scrolled(tab: BrowserTab) -> F64 { -tab.bounding_box(css("html")).y }

// Swipes on the wall at the board's left, from the middle of the screen, until a button is in view.
fn swipe_to(tab: BrowserTab, button: Str, height: F64) {
  for _ in 0..10 {
    box = tab.bounding_box(button)
    if 0.0 <= box.y and box.y + box.height <= height { return }
    from = scrolled(tab) + height / 2.0
    tab.finger_down(css("html"), 12.0, from)
    tab.finger_move(css("html"), 12.0, from + if box.y < 0.0 { 100.0 } else { -100.0 })
    tab.finger_up()
  }

  panic("{button} is out of reach")
}

test "on a phone held sideways, swipes get from the board to Lights out, and back to the tools" {
  set_time_limit(4m)
  for (width, height) in [(640, 360), (568, 320)] {
    tab = open_phone(width, height)
    for (key, below, above) in [
      ("1", "Lights out", "Move"), ("2", "Lights out", "Move"), ("4", "Lights out", "Move"),
      ("n", "Skip to morning", "Pause"),
    ] {
      tab.press(key)
      saved = stored_text(tab)
      tab.scroll_by(above, 0.0, 168.0 - scrolled(tab))
      expect scrolled(tab) == 168.0
      swipe_to(tab, below, F64(height))
      swipe_to(tab, above, F64(height))
      expect stored_text(tab) == saved and (key == "n" or tab.is_disabled("Undo"))
    }
  }
}

test "spreading two fingers from the box leaves the home as it was" {
  tab = steps.open_home(helpers.pleased_biscuit())
  tab.resize(390, 664)

  // The box is at (345, 425), and 70 pixels are 180 of the picture's units.
  board = css(".board > svg")
  tab.finger_down(board, 345.0, 425.0)
  tab.finger_down(board, 525.0, 425.0, finger: 2)
  tab.finger_move(board, 195.0, 425.0)
  tab.finger_move(board, 675.0, 425.0, finger: 2)
  tab.finger_up()
  tab.finger_up(finger: 2)
  expect tab.is_visible("Cardboard box at B3") and tab.is_visible("Wheel at A3")
  expect tab.is_visible("Home, sweet home")
}

test "one finger lays a tube, rubs it out, and moves and hangs chambers, without scrolling" {
  tab = open_phone(390, 664)
  pick_tube(tab, "Narrow")
  drag_finger(tab, css("#peg-A1"), "A2")
  expect shows_tube(tab, "A1–A2", "narrow")
  tab.tap("Remove")
  drag_finger(tab, css("#peg-A2"), "A1")
  expect not shows_tube(tab, "A1–A2", "narrow")
  tab.tap("Move")
  drag_finger(tab, "Glass tower at B1", "C1")
  drag_finger(tab, "Hang the cardboard box", "B3")
  expect tab.is_visible("Glass tower at C1") and tab.is_visible("Cardboard box at B3")
}

fn drag_finger(tab: BrowserTab, from: Str, peg: Str) {
  tab.finger_down(from, 20.0, 20.0)
  tab.finger_move(css("#peg-{peg}"), 20.0, 20.0)
  tab.finger_up()
  expect scrolled(tab) == 0.0
}

test "a swipe scrolls from wherever the tool in hand has nothing to drag" {
  set_time_limit(3m)
  (tab, board) = (open_phone(390, 664), css(".board > svg"))
  wall = (1050.0, 425.0)
  corner = (870.0, 350.0)
  cage = (495.0, 425.0)
  bare_peg = (945.0, 425.0)
  tower = (345.0, 125.0)
  swipes: List<(Text, List<(F64, F64)>)> = [
    ("Move", [wall, corner, cage, bare_peg]),
    ("Wide tubes, 3 left", [wall]),
    ("Remove", [wall]),
    ("Hang the cardboard box", [wall, corner, cage, bare_peg, tower]),
    ("Lights out", [wall, corner, cage, bare_peg, tower]),
  ]
  for (button, starts) in swipes {
    tab.tap(button)
    saved = stored_text(tab)
    for (x, y) in starts {
      tab.scroll_by(css(".caption"), 0.0, -1000.0)
      expect scrolled(tab) == 0.0
      tab.finger_down(board, x, y)

      // On a busy machine, Chromium loses part of a swipe that's made in a few long moves.
      for part in 1..=5 { tab.finger_move(board, x, y - 30.0 * F64(part)) }
      tab.finger_up()
      expect scrolled(tab) > 30.0 and stored_text(tab) == saved
    }
  }
}

test "it fits a phone, where a finger can lay tubes" {
  tab = open_phone(360, 740)
  tab.tap("Narrow tubes, 6 left")
  tab.finger_down(css("#peg-F1"), 20.0, 20.0)
  tab.finger_move(css("#peg-F3"), 20.0, 20.0)
  tab.finger_up()
  expect tubes_left(tab) == ["3", "4"] and shows_tube(tab, "F2–F3", "narrow")
  tab.tap("Lights out")
  expect not tab.overflows_horizontally(css("html"))
  tab.tap("Skip to morning")
  expect tab.is_visible("As a toilet") and not tab.overflows_horizontally(css("html"))
}

test "a finger can drag a chamber from the tray, and is refused as a mouse is" {
  tab = open_tab("/")
  for peg in ["A3", "F2"] {
    expect tab.is_disabled("Undo")
    tab.finger_down("Hang the cardboard box", 20.0, 20.0)
    tab.finger_move(css("#peg-{peg}"), 40.0, 40.0)
    tab.finger_up()
    if peg == "A3" {
      expect tab.is_visible("There's already a chamber on that peg.")
    }
  }

  expect tab.is_visible("Cardboard box at F2") and tab.is_visible("Wheel at A3")
  tab.click("Undo")
  expect tab.is_visible("Hang the cardboard box") and tab.is_disabled("Undo")
}

test "wherever a drag from the tray ends, a finger does just what a mouse does" {
  set_time_limit(3m)
  board = css(".board > svg")

  // The first four are on free pegs. Then come the cage, a gap, the wall and the bar above the
  // board.
  drops: List<(F64, F64, Text?)> = [
    (195.0, 125.0, "A1"), (945.0, 575.0, "F4"), (595.0, 425.0, "D3"), (345.0, 625.0, "B4"),
    (495.0, 425.0, none), (870.0, 275.0, none), (345.0, 700.0, none), (495.0, -30.0, none),
  ]
  for width in [1280, 360] {
    tab = open_tab("/", browser: "{width}")
    tab.resize(width, 740)
    for (x, y, peg) in drops {
      tab.hover("Hang the cardboard box")
      tab.pointer_down()
      tab.point_at(board, x, y)
      tab.pointer_up()
      check_and_undo_drop(tab, peg)

      tab.finger_down("Hang the cardboard box", 20.0, 20.0)
      tab.finger_move(board, x, y)
      tab.finger_up()
      check_and_undo_drop(tab, peg)
    }
  }
}

fn check_and_undo_drop(tab: BrowserTab, peg: Text?) {
  if peg is some(name) {
    expect tab.is_visible("Cardboard box at {name}")
    tab.press("ctrl+z")
  }

  expect tab.is_visible("Hang the cardboard box") and tab.is_disabled("Undo")
}

test "two taps hang a chamber, and a finger's drag that's called off doesn't" {
  set_time_limit(2m)
  tab = open_tab("/")
  for is_interrupted in [true, false] {
    tab.finger_down("Hang the cardboard box", 20.0, 20.0)
    tab.finger_move(css("#peg-F2"), 40.0, 40.0)
    if is_interrupted {
      tab.cancel_touch()
    } else {
      tab.press("escape")
      tab.finger_up()
    }

    check_and_undo_drop(tab, none)
  }

  tab.tap("Hang the cardboard box")
  tab.tap("Peg at F2")
  check_and_undo_drop(tab, "F2")
}

test "a thumb that brushes a peg doesn't take the chamber that a finger is dragging" {
  tab = open_tab("/")
  tab.finger_down("Hang the cardboard box", 20.0, 20.0)
  tab.finger_move(css("#peg-F2"), 40.0, 40.0)
  tab.finger_down(css("#peg-A4"), 40.0, 40.0, finger: 2)
  tab.finger_up(finger: 2)
  tab.finger_up()
  check_and_undo_drop(tab, "F2")
}

test "with a thumb resting on a peg, a finger that leaves the tray is pinching, and hangs nothing" {
  tab = open_tab("/")
  tab.finger_down(css("#peg-A4"), 40.0, 40.0, finger: 2)
  tab.finger_down("Hang the cardboard box", 20.0, 20.0)
  tab.finger_move(css("#peg-F2"), 40.0, 40.0)
  tab.finger_up(finger: 2)
  tab.finger_up()
  check_and_undo_drop(tab, none)
}

test "a second finger doesn't lose the tubes that the first is laying" {
  tab = open_tab("/")
  pick_tube(tab, "Narrow")
  tab.finger_down(css("#peg-F1"), 40.0, 40.0)
  tab.finger_move(css("#peg-F3"), 40.0, 40.0)
  tab.finger_down(css("#peg-A4"), 40.0, 40.0, finger: 2)
  tab.finger_up(finger: 2)
  tab.finger_up()
  expect tubes_left(tab) == ["3", "4"]
}

test "wherever a rub begins and ends, it takes just the tubes on its way, whatever else is touched" {
  set_time_limit(3m)
  (tab, board) = (open_tab("/"), css(".board > svg"))
  tab.click("Remove")

  // Row 3 has the wheel at x = 195, and then three wide tubes, each 150 long.
  rubs = [
    (195.0, 20.0, 0), (195.0, 270.0, 0), (195.0, 495.0, 2), (270.0, 195.0, 1), (270.0, 645.0, 3),
    (570.0, 195.0, 3), (420.0, 645.0, 2),
  ]
  for (from, to, tubes) in rubs {
    tab.point_at(board, from, 425.0)
    tab.pointer_down()
    tab.point_at(board, to, 425.0)
    tab.pointer_up()
    check_and_undo_rub(tab, tubes)

    // Halfway there, another finger brushes the tower at B1, or the tube below it.
    for brushed in [125.0, 200.0] {
      tab.finger_down(board, from, 425.0)
      tab.finger_move(board, (from + to) / 2.0, 425.0)
      tab.finger_down(board, 345.0, brushed, finger: 2)
      tab.finger_up(finger: 2)
      tab.finger_move(board, to, 425.0)
      tab.finger_up()
      check_and_undo_rub(tab, tubes)
    }
  }
}

fn check_and_undo_rub(tab: BrowserTab, tubes: Int) {
  expect tubes_left(tab) == ["{3 + tubes}", "6"] and tab.count(css(".chamber")) == 5
  if tubes > 0 { tab.press("ctrl+z") }
  expect tab.is_disabled("Undo")
}

test "a click that wobbles on its peg is still a click, and so is a tap after a drag" {
  tab = open_tab("/")
  tab.click("Remove")
  press_on(tab, "A3")
  tab.point_at(css("#peg-A3"), 55.0, 50.0)
  tab.pointer_up()
  tab.finger_down(css("#peg-F1"), 40.0, 40.0)
  tab.finger_move(css("#peg-F3"), 40.0, 40.0)
  tab.finger_up()
  tab.tap("Glass tower at B1")
  expect tab.is_visible("Hang the wheel") and tab.is_visible("Hang the glass tower")
}
