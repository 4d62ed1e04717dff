import json
import test_tabs { BrowserTab, css, open_tab }
import ./rules/helpers
import ./steps {
  badges, begin_again, call_on, give_the_week_up, open_home, pick_tube, please_biscuit, saved_text,
  scoop_and_skip, skip_a_night, start_a_week, store_text,
}

with test_tabs

test "a home is agreed on, and the record outlasts starting over" {
  tab = open_tab("/")
  please_biscuit(tab)
  tab.click("Lights out")
  expect not tab.is_visible("Home, sweet home")
  tab.click("Skip to morning")
  expect tab.is_visible("You and Biscuit agree, after 1 night.") and tab.count(css(".bunting")) == 1

  begin_again(tab, "Biscuit")
  expect tab.is_visible("Golden Syrian · Day 1") and tab.is_visible("Wooden hut at E1")
  expect badges(tab) == ["Agreed in 1 night"]
}

test "remodeling an agreed home calls for another night" {
  tab = open_tab("/")
  please_biscuit(tab)
  skip_a_night(tab)
  pick_tube(tab, "Narrow")
  tab.click("A1–B1, no tube")
  expect tab.is_visible("You've remodeled since she agreed. Give her another night.")
  expect not tab.is_visible("Home, sweet home")
  tab.click("Undo")
  tab.click("Meet Pip")
  expect tab.is_visible("Roborovski dwarf · Day 1") and tab.is_disabled("Redo")
}

test "moving a chamber or a blanket calls for another night too" {
  tab = open_tab("/")
  please_biscuit(tab)
  skip_a_night(tab)
  tab.click("Glass tower at E1")
  tab.click("Take the blanket off")
  expect not tab.is_visible("Home, sweet home")
  tab.click("Add a blanket (1 left)")
  expect tab.is_visible("Home, sweet home")
  tab.click("Hang elsewhere")
  tab.click("Peg at D1")
  expect tab.is_visible("Glass tower at D1") and not tab.is_visible("Home, sweet home")
}

test "giving in about the last sign earns the record, but not in a plan that she hasn't tried" {
  tab = open_tab("/")
  please_biscuit(tab)
  tab.click("Move")
  tab.click("Wheel at A3")
  tab.click("Toilet")
  skip_a_night(tab)
  tab.click("Remove")
  tab.click("A3–B3, wide tube")
  tab.click("Let her have her way about the toilet")
  expect badges(tab) == []
  pick_tube(tab, "Wide")
  tab.click("A3–B3, no tube")
  expect badges(tab) == ["Agreed in 1 night"]
}

test "each hamster keeps her own home, and a change of hamster ends the playback" {
  tab = open_tab("/")
  call_on(tab, "Duchess")
  skip_a_night(tab)
  call_on(tab, "Biscuit")
  steps.turn_lights_out(tab)
  tab.type("Time of night", "80")
  call_on(tab, "Duchess")
  expect tab.is_visible("Long-haired Syrian · Day 2") and tab.is_visible("Cage at E3")
}

test "a night is played by the hamster who's being visited, within her own limit" {
  tab = open_tab("/")
  call_on(tab, "Clover")
  tab.click("Hang the wooden hut")
  tab.click("Peg at D3")
  pick_tube(tab, "Narrow")
  tab.click("C3–D3, no tube")
  skip_a_night(tab)
  expect tab.is_visible("How Clover rated the rooms last night")
  expect tab.count(css("[data-peg=C3] .tuft")) == 3 and tab.count(css("[data-peg=D3] .tuft")) == 3
}

test "declining to start over changes nothing" {
  tab = open_tab("/")
  skip_a_night(tab)
  tab.click("Hamsters")
  tab.click("Start Biscuit's home over")
  tab.click("Cancel")
  tab.click("Close")
  expect tab.is_visible("Golden Syrian · Day 2")
}

type Dismissal = cancel | escape | back | reload

test "however the question is dismissed, on day 1 or later, the home isn't started over" {
  set_time_limit(4m)
  for dismissal in Dismissal.all {
    for nights in 0..=1 {
      tab = open_tab("/", browser: "{dismissal.name} {nights}")
      if dismissal == :back { tab.visit("/#later") }
      if nights > 0 { skip_a_night(tab) }
      tab.click("Hang the cardboard box")
      tab.press_in("Peg at F2", "enter")
      before = saved_text(tab)
      tab.click("Hamsters")
      tab.click("Start Biscuit's home over")
      expect tab.is_visible("Yes, start over")
      match dismissal {
        :cancel => tab.click("Cancel")
        :escape => tab.press("escape")
        :back => tab.back()
        :reload => tab.reload()
      }

      expect not tab.is_visible("Yes, start over") and saved_text(tab) == before
      if tab.is_visible("Close") { tab.click("Close") }
      expect tab.is_visible("Cardboard box at F2")
      if dismissal is :cancel | :escape {
        tab.click("Undo")
        expect tab.is_visible("Hang the cardboard box")
      }
    }
  }
}

test "starting over resets only this hamster's home, and can't be undone" {
  tab = open_tab("/")
  skip_a_night(tab)
  call_on(tab, "Duchess")
  skip_a_night(tab)
  tab.click("Remove")
  tab.click("Coconut at D1")
  begin_again(tab, "Duchess")
  expect tab.is_visible("Long-haired Syrian · Day 1") and tab.is_visible("Coconut at D1")
  expect tab.is_disabled("Undo")
  call_on(tab, "Biscuit")
  expect tab.is_visible("Golden Syrian · Day 2")
}

test "nobody is started over if another tab visits her while the question is open" {
  tab = open_tab("/")
  skip_a_night(tab)
  other = open_tab("/")
  tab.click("Hamsters")
  tab.click("Start Biscuit's home over")
  call_on(other, "Pip")
  skip_a_night(other)
  tab.click("Yes, start over")
  expect other.is_visible("Roborovski dwarf · Day 2")
}

test "a quicker agreement betters the record" {
  tab = open_tab("/")
  please_biscuit(tab)
  tab.click("Remove")
  tab.click("A3–B3, wide tube")
  skip_a_night(tab)
  pick_tube(tab, "Wide")
  tab.click("A3–B3, no tube")
  scoop_and_skip(tab)
  expect tab.is_visible("You and Biscuit agree, after 2 nights.")

  begin_again(tab, "Biscuit")
  tab.click("Move")
  please_biscuit(tab)
  skip_a_night(tab)
  expect badges(tab) == ["Agreed in 1 night"]
}

test "a change that's refused leaves the save as it was, with nothing to undo" {
  tab = open_tab("/")
  tab.click("Glass tower at B1")
  tab.click("Add a blanket (1 left)")
  skip_a_night(tab)
  before = saved_text(tab)
  tab.click("Wooden hut at E1")
  tab.click("Add a blanket (0 left)")
  expect tab.is_visible("You have no blanket to spare.") and tab.is_disabled("Undo")
  expect saved_text(tab) == before
}

test "agreeing again on a later night doesn't spoil the record" {
  tab = open_tab("/")
  please_biscuit(tab)
  skip_a_night(tab)
  scoop_and_skip(tab)
  expect tab.is_visible("You and Biscuit agree, after 2 nights.")
  expect badges(tab) == ["Agreed in 1 night"]
}

test "play goes on while the storage is full, and is saved once there's room" {
  tab = open_tab("/")
  skip_a_night(tab)
  tab.set_storage_full(true)
  for _ in 0..2 { skip_a_night(tab) }
  expect tab.is_visible("Golden Syrian · Day 4")
  expect tab.has_text(css("[role=alert]"), "Your changes couldn't be saved on this device.")
  tab.set_storage_full(false)
  skip_a_night(tab)
  tab.reload()
  expect tab.is_visible("Golden Syrian · Day 5")
}

test "with the night count at its largest, lights out is refused, and changes nothing" {
  set_time_limit(2m)
  tab = open_tab("/")
  skip_a_night(tab)
  store_text(tab, saved_text(tab).replace(`"nights":1`, `"nights":72057594037927936`))
  tab.reload()
  tab.click("Remove")
  tab.press_in("Wheel at A3", "enter")
  before = saved_text(tab)
  tab.click("Lights out")
  expect tab.is_visible("The calendar has run out of nights. Start this home over to play on.")
  expect tab.is_visible("Golden Syrian · Day 72057594037927937") and saved_text(tab) == before
  expect tab.is_enabled("Undo")

  begin_again(tab, "Biscuit")
  skip_a_night(tab)
  expect tab.is_visible("Golden Syrian · Day 2")
}

test "the best finished week is a record, which outlasts starting over and a worse week" {
  set_time_limit(4m)
  tab = open_home(helpers.pleased_biscuit())
  scoop_and_skip(tab)
  start_a_week(tab)
  pick_tube(tab, "Wide")
  tab.click("B2–B3, no tube")
  scoop_and_skip(tab)
  pick_tube(tab, "Narrow")
  tab.click("D1–E1, wide tube")
  for _ in 0..5 { scoop_and_skip(tab) }
  expect badges(tab) == ["Agreed in 1 night"]
  scoop_and_skip(tab)
  expect badges(tab) == ["Agreed in 1 night", "Best week: 7 stars"]

  begin_again(tab, "Biscuit")
  tab.click("Move")
  please_biscuit(tab)
  skip_a_night(tab)
  start_a_week(tab)
  for _ in 0..7 { scoop_and_skip(tab) }
  expect tab.is_visible("The week is over, with 2 stars.")
  tab.reload()
  expect badges(tab) == ["Agreed in 1 night", "Best week: 7 stars"]
}

// She has had six nights of a week, and has two stars.
fn open_sunday() -> BrowserTab {
  var built = helpers.monday_morning()
  for _ in 0..6 { helpers.scoop_and_play(edit built) }
  open_home(built)
}

test "a better week betters the record, and Undo doesn't reach back into it" {
  tab = open_sunday()
  store_text(tab, saved_text(tab).replace(`"homes":`, `"best_weeks":[["biscuit",1]],"homes":`))
  expect badges(tab) == ["Best week: 1 star"]
  scoop_and_skip(tab)
  expect badges(tab) == ["Best week: 2 stars"] and tab.is_disabled("Undo")
}

test "a week that's given up or started over sets no record" {
  tab = open_sunday()
  give_the_week_up(tab)
  scoop_and_skip(tab)
  expect badges(tab) == ["Agreed in 8 nights"]

  other = open_sunday()
  begin_again(other, "Biscuit")
  skip_a_night(other)
  expect badges(other) == []
}
