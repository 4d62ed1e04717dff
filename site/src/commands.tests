import test_tabs { css, open_tab }
import ./steps { move_over, press_on, tubes_left }

with test_tabs

test "the keys pick tools, undo, and run a night, and the day's keys do nothing at night" {
  tab = open_tab("/")
  tab.press("3")
  tab.click("A1–B1, no tube")
  tab.press("ctrl+z")
  expect tubes_left(tab) == ["3", "6"]
  tab.press("n")
  tab.press("n")
  expect tab.is_visible("Golden Syrian · Night 1")
  tab.press("p")
  expect tab.is_visible("Play")
  tab.press("m")
  expect tab.is_visible("Golden Syrian · Day 2")
}

test "Escape abandons a drag, and so does nightfall" {
  for key in ["escape", "n"] {
    tab = open_tab("/", browser: key)
    tab.press("3")
    press_on(tab, "E1")
    move_over(tab, "F2")
    expect tubes_left(tab) == ["3", "4"]
    tab.press(key)
    tab.pointer_up()
    tab.press("m")
    expect tubes_left(tab) == ["3", "6"]
  }
}

test "the help gives this hamster's limit, and keeps the keys from the game" {
  tab = open_tab("/")
  tab.click("How to play")
  expect tab.has_text(css("dialog"), "She fits a narrow tube with up to 2 in her cheeks.")
  tab.press("n")
  tab.click("Close")
  expect tab.is_visible("Golden Syrian · Day 1")
}

test "Shift with an arrow can't move the cage, but rubs out a tube, which the keys undo and redo" {
  tab = open_tab("/")
  tab.focus("Cage at C3")
  tab.press("shift+down")
  expect tab.is_visible("The cage is bolted to the board.")
  expect tab.is_focused("Cage at C3") and tab.is_disabled("Undo")
  tab.press("4")
  tab.press("shift+left")
  expect tab.is_focused("Peg at B3") and tubes_left(tab) == ["4", "6"]
  tab.press("ctrl+z")
  expect tubes_left(tab) == ["3", "6"]
  tab.press("ctrl+shift+z")
  expect tubes_left(tab) == ["4", "6"]
}
