import test_tabs { css, open_tab }
import ./steps { pick_tube, shows_tube, skip_a_night, tubes_left }

with test_tabs

test "a click lays a tube or changes its bore, until the kit runs out" {
  tab = open_tab("/")
  expect tubes_left(tab) == ["3", "6"]
  pick_tube(tab, "Wide")
  tab.click("D1–D2, narrow tube")
  tab.click("A1–B1, no tube")
  tab.click("A1–B1, wide tube")
  expect tubes_left(tab) == ["1", "7"] and shows_tube(tab, "D1–D2", "wide")
  tab.click("A1–A2, no tube")
  tab.click("A2–A3, no tube")
  expect tab.is_visible("You're out of wide tubes. Remove one to use it somewhere else.")
  expect not shows_tube(tab, "A2–A3", "wide")
}

test "a chamber is hung from the kit, and can be put back" {
  tab = open_tab("/")
  tab.click("Hang the cardboard box")
  tab.click("Wheel at A3")
  expect tab.is_visible("There's already a chamber on that peg.")
  tab.click("Peg at D3")
  expect tab.is_visible("Cardboard box at D3") and not tab.is_visible("Hang the cardboard box")
  tab.click("Remove")
  tab.click("Cardboard box at D3")
  tab.click("Cage at C3")
  expect tab.is_visible("Hang the cardboard box")
    and tab.is_visible("The cage is bolted to the board.")
}

test "the keyboard can lay tubes and move chambers" {
  tab = open_tab("/")
  tab.focus("Wooden hut at E1")
  tab.press("shift+right")
  expect tab.is_focused("Wooden hut at F1")
  pick_tube(tab, "Wide")
  tab.focus("Wooden hut at F1")
  tab.press("right")
  tab.press("left")
  tab.press("shift+right")
  expect shows_tube(tab, "E1–F1", "wide") and tubes_left(tab) == ["2", "6"]
}

test "Undo doesn't reach back past a night, or over another tab's work" {
  tab = open_tab("/")
  tab.click("Remove")
  tab.click("Wheel at A3")
  skip_a_night(tab)
  expect tab.is_disabled("Undo")

  tab.click("Remove")
  tab.click("Sand bath at E4")
  expect not tab.is_disabled("Undo")
  other = open_tab("/")
  other.click("Remove")
  other.click("Glass tower at B1")
  expect tab.is_disabled("Undo") and tab.count(css(".chamber")) == 2
}
