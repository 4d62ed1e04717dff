import test_tabs { BrowserTab, css, open_tab }
import ../rules/helpers
import ../steps { open_home, scoop_and_skip, skip_a_night }

with test_tabs

fn met(tab: BrowserTab) -> List<Text> { tab.texts(css(".met .title")) }

test "the wishes are judged only after a night, with her reasons" {
  tab = open_tab("/")
  expect tab.count(css(".met, .unmet")) == 0
  skip_a_night(tab)
  expect tab.is_visible("Last night met 3 of 7 wishes.")
  expect met(tab)
    == ["Toilet in the sand bath", "No old droppings", "Her nest and hoard left alone"]

  // The hut has darkness 7 and draft 1, and is 4 tubes out. The tower has 0, 1 and 3.
  expect tab.texts(css(".unmet small")) == [
    "She chose the wooden hut, scoring it 16 against 1. It is darker and is further from the dish.",
    "She chose the glass tower. She had already made the wooden hut her bedroom. Let her have her way",
    "She couldn't get to the cardboard box.",
    "4 tufts of bedding lay about. With full cheeks, she needs wide tubes all the way.",
  ]
}

test "the owner can give in, except where their heart is set" {
  tab = open_tab("/")
  skip_a_night(tab)
  expect not tab.is_visible("Let her have her way about the bedroom")
  tab.click("Let her have her way about the pantry")
  expect met(tab).has("Pantry in the glass tower")
    and tab.is_visible("Last night met 4 of 7 wishes.")
  expect tab.texts(css("[data-room=tower] .sign")) == ["Bedroom", "Pantry"]
}

test "in a week the count is of eight, and going short is told with the wishes and in the calendar" {
  tab = open_home(helpers.monday_morning())
  scoop_and_skip(tab)
  tab.click("Remove")
  tab.click("B3–C3, wide tube")
  scoop_and_skip(tab)
  expect tab.is_visible("Last night met 3 of 8 wishes.")
  expect tab.texts(css(".unmet .title")).last() == "Enough to eat"
  expect tab.texts(css(".unmet small")).last()?.trim() == "She went 7 seeds short."
  tab.click("Week")
  expect tab.texts(css("[data-day=tuesday] .missed")) == [
    "Missed: Bedroom in the glass tower; Pantry in the wooden hut; Every chamber to explore; No abandoned piles; Enough to eat (7 short)",
  ]
}

test "on Monday the eighth wish is listed, but last night is still judged by seven" {
  tab = open_home(helpers.monday_morning())
  expect tab.texts(css(".hers li:not(.met, .unmet)")) == ["Enough to eat"] and met(tab).size == 7
  expect tab.is_visible("You both agree on this home.")
}

test "giving in after Sunday meets all eight wishes, and leaves the calendar as it was" {
  set_time_limit(2m)
  tab = open_home(helpers.monday_morning())
  for _ in 0..7 { scoop_and_skip(tab) }
  tab.click("Wishes")
  expect tab.is_visible("Last night met 7 of 8 wishes.")
  tab.click("Let her have her way about the pantry")
  expect tab.is_visible("Last night met 8 of 8 wishes.")
  tab.click("Week")
  expect tab.is_visible("The week is over, with 2 stars.")
  expect tab.texts(css("[data-day=sunday] .missed")) == ["Missed: Pantry in the wooden hut"]
}
