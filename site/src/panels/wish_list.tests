import test_tabs { BrowserTab, css, open_tab }
import ../steps { skip_a_night }

with test_tabs

fn met(tab: BrowserTab) -> List<Text> { tab.texts(css(".met .title")) }

test "the wishes are judged only after a night, with her reasons" {
  tab = open_tab("/")
  expect tab.count(css(".met, .unmet")) == 0
  skip_a_night(tab)
  expect tab.is_visible("Last night met 3 of 7 wishes.")
  expect met(tab)
    == ["Toilet in the sand bath", "No old droppings", "Her nest and hoard left alone"]

  // The hut has darkness 7 and draft 1, and is 4 tubes out. The tower has 0, 1 and 3.
  expect tab.texts(css(".unmet small")) == [
    "She chose the wooden hut, scoring it 16 against 1. It is darker and is further from the dish.",
    "She chose the glass tower. She had already made the wooden hut her bedroom. Let her have her way",
    "She couldn't get to the cardboard box.",
    "4 tufts of bedding lay about. With full cheeks, she needs wide tubes all the way.",
  ]
}

test "the owner can give in, except where their heart is set" {
  tab = open_tab("/")
  skip_a_night(tab)
  expect not tab.is_visible("Let her have her way about the bedroom")
  tab.click("Let her have her way about the pantry")
  expect met(tab).has("Pantry in the glass tower")
    and tab.is_visible("Last night met 4 of 7 wishes.")
  expect tab.texts(css("[data-room=tower] .sign")) == ["Bedroom", "Pantry"]
}
