import json
import test_tabs { BrowserTab, css, open_tab }
import ./rules/helpers
import ./rules/tastes { Hamster }
import ./steps {
  badges, begin_again, give_the_week_up, open_home, pick_tube, please_biscuit, saved_text,
  scoop_and_skip, skip_a_night, start_a_week, store_text,
}

with test_tabs

test "a home is agreed on, and the record outlasts starting over" {
  tab = open_tab("/")
  please_biscuit(tab)
  tab.click("Lights out")
  expect not tab.is_visible("Home, sweet home")
  tab.click("Skip to morning")
  expect tab.is_visible("You and Biscuit agree, after 1 night.") and tab.count(css(".bunting")) == 1

  begin_again(tab, "Biscuit")
  expect tab.is_visible("Golden Syrian · Day 1") and tab.is_visible("Wooden hut at E1")
  expect badges(tab) == ["Agreed in 1 night"]
}

test "giving in about the last sign earns the record, but not in a plan that she hasn't tried" {
  tab = open_tab("/")
  please_biscuit(tab)
  tab.click("Move")
  tab.click("Wheel at A3")
  tab.click("Toilet")
  skip_a_night(tab)
  tab.click("Remove")
  tab.click("A3–B3, wide tube")
  tab.click("Let her have her way about the toilet")
  expect badges(tab) == []
  pick_tube(tab, "Wide")
  tab.click("A3–B3, no tube")
  expect badges(tab) == ["Agreed in 1 night"]
}

test "a quicker agreement betters the record" {
  tab = open_tab("/")
  please_biscuit(tab)
  tab.click("Remove")
  tab.click("A3–B3, wide tube")
  skip_a_night(tab)
  pick_tube(tab, "Wide")
  tab.click("A3–B3, no tube")
  scoop_and_skip(tab)
  expect tab.is_visible("You and Biscuit agree, after 2 nights.")

  begin_again(tab, "Biscuit")
  tab.click("Move")
  please_biscuit(tab)
  skip_a_night(tab)
  expect badges(tab) == ["Agreed in 1 night"]
}

test "agreeing again on a later night doesn't spoil the record" {
  tab = open_tab("/")
  please_biscuit(tab)
  skip_a_night(tab)
  scoop_and_skip(tab)
  expect tab.is_visible("You and Biscuit agree, after 2 nights.")
  expect badges(tab) == ["Agreed in 1 night"]
}

test "the best finished week is a record, which outlasts starting over and a worse week" {
  set_time_limit(4m)
  tab = open_home(helpers.pleased_biscuit())
  scoop_and_skip(tab)
  start_a_week(tab)
  pick_tube(tab, "Wide")
  tab.click("B2–B3, no tube")
  scoop_and_skip(tab)
  pick_tube(tab, "Narrow")
  tab.click("D1–E1, wide tube")
  for _ in 0..5 { scoop_and_skip(tab) }
  expect badges(tab) == ["Agreed in 1 night"]
  scoop_and_skip(tab)
  expect badges(tab) == ["Agreed in 1 night", "Best week: 7 stars"]

  begin_again(tab, "Biscuit")
  tab.click("Move")
  please_biscuit(tab)
  skip_a_night(tab)
  start_a_week(tab)
  for _ in 0..7 { scoop_and_skip(tab) }
  expect tab.is_visible("The week is over, with 2 stars.")
  tab.reload()
  expect badges(tab) == ["Agreed in 1 night", "Best week: 7 stars"]
}

// She has had six nights of a week, and has two stars.
fn open_sunday() -> BrowserTab {
  var built = helpers.monday_morning()
  for _ in 0..6 { helpers.scoop_and_play(edit built) }
  open_home(built)
}

test "a better week betters the record, and Undo doesn't reach back into it" {
  tab = open_sunday()
  store_text(tab, saved_text(tab).replace(`"homes":`, `"best_weeks":[["biscuit",1]],"homes":`))
  expect badges(tab) == ["Best week: 1 star"]
  scoop_and_skip(tab)
  expect badges(tab) == ["Best week: 2 stars"] and tab.is_disabled("Undo")
}

test "a week that's given up or started over sets no record" {
  tab = open_sunday()
  give_the_week_up(tab)
  scoop_and_skip(tab)
  expect badges(tab) == ["Agreed in 8 nights"]

  other = open_sunday()
  begin_again(other, "Biscuit")
  skip_a_night(other)
  expect badges(other) == []
}

test "once every hamster has a record, there's nobody left to meet" {
  tab = open_tab("/")
  others = Hamster.all.filter(hamster => hamster != :biscuit)
  store_text(tab, json.fill(`{"records":?}`, others.map(hamster => (hamster, 2))))
  please_biscuit(tab)
  skip_a_night(tab)
  expect tab.texts(css(".agreement p"))
    == ["You and Biscuit agree, after 1 night. That's every hamster housed."]
  expect tab.texts(css(".agreement button")) == ["Try a week of weather"]
}
