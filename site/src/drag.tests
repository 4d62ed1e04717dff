import test_tabs { css, open_tab }
import ./steps { ledger, move_over, pick_tube, press_on, shows_tube, skip_a_night, tubes_left }

with test_tabs

test "a chamber can be dragged straight from the kit" {
  tab = open_tab("/")
  tab.drag("Hang the cardboard box", "Peg at F2")
  expect tab.is_visible("Cardboard box at F2") and tab.is_visible("Not joined to the cage yet.")
}

test "a drag lays a run of tubes, which one Undo takes back" {
  tab = open_tab("/")
  pick_tube(tab, "Narrow")
  press_on(tab, "E1")
  move_over(tab, "F3")
  expect tubes_left(tab) == ["3", "3"] and tab.is_disabled("Undo")
  tab.pointer_up()
  expect ["E1–F1", "F1–F2", "F2–F3"].all(gap => shows_tube(tab, gap, "narrow"))
  tab.click("Undo")
  expect tubes_left(tab) == ["3", "6"]
  tab.click("Redo")
  expect tubes_left(tab) == ["3", "3"]
}

test "a drag that runs out of tubes keeps those that it laid, and every seed" {
  tab = open_tab("/")
  skip_a_night(tab)
  pick_tube(tab, "Wide")
  press_on(tab, "F1")
  move_over(tab, "F4")
  move_over(tab, "E4")
  tab.pointer_up()
  expect tab.is_visible("You're out of wide tubes. Remove one to use it somewhere else.")
  expect shows_tube(tab, "F3–F4", "wide") and not shows_tube(tab, "E4–F4", "wide")
  expect ledger(tab) == ["12", "0", "0", "5", "7"] and tab.count(css(".tuft")) == 6
}

test "a chamber that's dragged onto another trades places with it" {
  tab = open_tab("/")
  press_on(tab, "B1")
  move_over(tab, "E4")
  move_over(tab, "E1")
  tab.pointer_up()
  expect tab.is_visible("Glass tower at E1") and tab.is_visible("Wooden hut at B1")
  expect tab.is_visible("Sand bath at E4")
}

test "rubbing out tubes doesn't remove the chamber that the drag began on" {
  tab = open_tab("/")
  tab.click("Remove")
  press_on(tab, "A3")
  move_over(tab, "C3")
  tab.pointer_up()
  expect tubes_left(tab) == ["5", "6"] and tab.is_visible("Wheel at A3")
}

test "a rub that stops short of the next peg doesn't remove the chamber that it began on" {
  tab = open_tab("/")
  tab.click("Remove")
  press_on(tab, "A3")
  tab.point_at("A3–B3, wide tube", 18.0, 20.0)
  tab.pointer_up()
  expect tab.is_visible("Wheel at A3")
}

test "a quick drag from a gap leaves no holes" {
  tab = open_tab("/")
  pick_tube(tab, "Narrow")
  tab.hover("F1–F2, no tube")
  tab.pointer_down()
  move_over(tab, "F4")
  tab.pointer_up()
  expect ["F1–F2", "F2–F3", "F3–F4"].all(gap => shows_tube(tab, gap, "narrow"))
}

test "a right click changes nothing, whichever tool is in hand" {
  set_time_limit(2m)
  tab = open_tab("/")
  for tool in ["Move", "Wide tubes, 3 left", "Remove", "Hang the cardboard box"] {
    tab.click(tool)
    for target in ["Peg at F2", "Wheel at A3", "D1–D2, narrow tube"] {
      if tab.is_visible(target) { tab.right_click(target) }
    }

    expect tab.is_disabled("Undo")
  }
}
