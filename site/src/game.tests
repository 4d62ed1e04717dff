import test_tabs { css, open_tab }
import ./steps {
  begin_again, call_on, pick_tube, please_biscuit, saved_text, skip_a_night, store_text,
}

with test_tabs

test "remodeling an agreed home calls for another night" {
  tab = open_tab("/")
  please_biscuit(tab)
  skip_a_night(tab)
  pick_tube(tab, "Narrow")
  tab.click("A1–B1, no tube")
  expect tab.is_visible("You've remodeled since she agreed. Give her another night.")
  expect not tab.is_visible("Home, sweet home")
  tab.click("Undo")
  tab.click("Meet Pip")
  expect tab.is_visible("Roborovski dwarf · Day 1") and tab.is_disabled("Redo")
}

test "moving a chamber or a blanket calls for another night too" {
  tab = open_tab("/")
  please_biscuit(tab)
  skip_a_night(tab)
  tab.click("Glass tower at E1")
  tab.click("Take the blanket off")
  expect not tab.is_visible("Home, sweet home")
  tab.click("Add a blanket (1 left)")
  expect tab.is_visible("Home, sweet home")
  tab.click("Hang elsewhere")
  tab.click("Peg at D1")
  expect tab.is_visible("Glass tower at D1") and not tab.is_visible("Home, sweet home")
}

test "each hamster keeps her own home, and a change of hamster ends the playback" {
  tab = open_tab("/")
  call_on(tab, "Duchess")
  skip_a_night(tab)
  call_on(tab, "Biscuit")
  steps.turn_lights_out(tab)
  tab.type("Time of night", "80")
  call_on(tab, "Duchess")
  expect tab.is_visible("Long-haired Syrian · Day 2") and tab.is_visible("Cage at E3")
}

test "a night is played by the hamster who's being visited, within her own limit" {
  tab = open_tab("/")
  call_on(tab, "Clover")
  tab.click("Hang the wooden hut")
  tab.click("Peg at D3")
  pick_tube(tab, "Narrow")
  tab.click("C3–D3, no tube")
  skip_a_night(tab)
  expect tab.is_visible("How Clover rated the rooms last night")
  expect tab.count(css("[data-peg=C3] .tuft")) == 3 and tab.count(css("[data-peg=D3] .tuft")) == 3
}

test "a change that's refused leaves the save as it was, with nothing to undo" {
  tab = open_tab("/")
  tab.click("Glass tower at B1")
  tab.click("Add a blanket (1 left)")
  skip_a_night(tab)
  before = saved_text(tab)
  tab.click("Wooden hut at E1")
  tab.click("Add a blanket (0 left)")
  expect tab.is_visible("You have no blanket to spare.") and tab.is_disabled("Undo")
  expect saved_text(tab) == before
}

test "play goes on while the storage is full, and is saved once there's room" {
  tab = open_tab("/")
  skip_a_night(tab)
  tab.set_storage_full(true)
  for _ in 0..2 { skip_a_night(tab) }
  expect tab.is_visible("Golden Syrian · Day 4")
  expect tab.has_text(css("[role=alert]"), "Your changes couldn't be saved on this device.")
  tab.set_storage_full(false)
  skip_a_night(tab)
  tab.reload()
  expect tab.is_visible("Golden Syrian · Day 5")
}

test "with the night count at its largest, lights out is refused, and changes nothing" {
  set_time_limit(2m)
  tab = open_tab("/")
  skip_a_night(tab)
  store_text(tab, saved_text(tab).replace(`"nights":1`, `"nights":72057594037927936`))
  tab.reload()
  tab.click("Remove")
  tab.press_in("Wheel at A3", "enter")
  before = saved_text(tab)
  tab.click("Lights out")
  expect tab.is_visible("The calendar has run out of nights. Start this home over to play on.")
  expect tab.is_visible("Golden Syrian · Day 72057594037927937") and saved_text(tab) == before
  expect tab.is_enabled("Undo")

  begin_again(tab, "Biscuit")
  skip_a_night(tab)
  expect tab.is_visible("Golden Syrian · Day 2")
}
