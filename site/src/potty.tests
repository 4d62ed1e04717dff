import test_tabs { BrowserTab, css, open_tab }
import ./rules/helpers { monday_morning, pleased_biscuit }
import ./steps { begin_again, call_on, open_home, pick_tube, scoop, scoop_and_skip, skip_a_night }

with test_tabs

// The peg that the potty is drawn at.
fn potty_at(tab: BrowserTab) -> Text? {
  if tab.count(css(".potty")) == 0 { none } else { tab.attribute(css(".potty"), "data-peg") }
}

fn toilet_is(tab: BrowserTab, room: Str) -> Bool {
  tab.count(css("[data-room={room}] .paw-mark.toilet")) == 1
}

fn put_in_box(tab: BrowserTab) {
  tab.click("Cardboard box at B3")
  tab.click("Put the potty here")
}

test "the potty calls for another night, decides her toilet, and stays in last night's replay" {
  set_time_limit(2m)
  tab = open_home(pleased_biscuit())
  expect potty_at(tab) is none
  put_in_box(tab)
  expect potty_at(tab) == "B3" and not tab.is_visible("Home, sweet home")
  tab.click("Undo")
  expect potty_at(tab) is none and tab.is_visible("Home, sweet home")
  tab.click("Redo")
  scoop_and_skip(tab)
  expect toilet_is(tab, "carton") and tab.attribute(css(".droppings"), "data-peg") == "B3"
  expect tab.texts(css(".unmet .title")) == ["Toilet in the sand bath"]
  expect tab.has_text(css(".unmet"), "She chose the cardboard box, because it had the potty.")
  tab.click("Let her have her way about the toilet")
  expect tab.is_visible("Home, sweet home")

  tab.click("Cardboard box at B3")
  tab.click("Take the potty out")
  expect potty_at(tab) is none and not tab.is_visible("Home, sweet home")
  tab.click("As a toilet")
  expect tab.texts(css("tr:has(.chosen) :is(.room, .note)"))
    == ["Cardboard box", "Her choice, for the potty"]
  tab.click("Diary")
  expect tab.is_visible("Uses the cardboard box as her toilet.")
  tab.click("Watch it again")
  expect potty_at(tab) == "B3"
  tab.click("Skip to morning")

  scoop_and_skip(tab, room: "cardboard box")
  expect toilet_is(tab, "sand") and not tab.has_text(css(".scorecard"), "potty")
}

test "the potty outlasts a swap, a scrub and a reload, but not its chamber's removal" {
  set_time_limit(2m)
  tab = open_home(pleased_biscuit())
  put_in_box(tab)
  tab.click("Hang elsewhere")
  tab.click("Wheel at A3")
  tab.click("Scrub")
  tab.reload()
  expect potty_at(tab) == "A3"
  scoop_and_skip(tab)
  expect toilet_is(tab, "carton")

  tab.click("Remove")
  tab.click("Cardboard box at A3")
  tab.click("Hang the cardboard box")
  tab.click("Peg at A3")
  expect potty_at(tab) is none and tab.is_visible("Put the potty here")
  skip_a_night(tab)
  expect toilet_is(tab, "sand") and tab.is_visible("Home, sweet home")
}

test "in a week, moving the potty is refused as a fourth change" {
  set_time_limit(2m)
  tab = open_home(monday_morning())
  put_in_box(tab)
  expect tab.is_visible("2 changes left")
  scoop_and_skip(tab)
  expect tab.texts(css("[data-room=tower] .paw-mark")) == ["bedroom"] and toilet_is(tab, "carton")
  expect tab.texts(css("[data-room=hut] .paw-mark")) == ["pantry"]

  scoop(tab, room: "cardboard box")
  tab.click("Wheel at A3")
  tab.click("Move the potty here")
  tab.click("Hang elsewhere")
  tab.click("Peg at A2")
  expect potty_at(tab) == "A2" and tab.is_visible("1 change left")
  pick_tube(tab, "Narrow")
  tab.click("A1–A2, no tube")
  tab.click("Sand bath at E4")
  tab.click("Move the potty here")
  expect potty_at(tab) == "A2" and tab.is_visible("0 changes left")
  expect tab.is_visible(
    "A week allows only three changes a day. Put something back to get one again."
  )
  tab.click("Cardboard box at B3")
  tab.click("Move the potty here")
  expect potty_at(tab) == "B3" and tab.is_visible("1 change left")
}

test "each hamster has her own potty, which is spare again when her home is started over" {
  tab = open_tab("/")
  call_on(tab, "Pip")
  tab.click("Cage at A3")
  tab.click("Put the potty here")
  expect potty_at(tab) == "A3" and tab.texts(css(".holdings")) == ["It has the potty."]
  tab.click("Sand bath at B2")
  tab.click("Move the potty here")
  skip_a_night(tab)
  call_on(tab, "Biscuit")
  expect potty_at(tab) is none
  call_on(tab, "Pip")
  expect potty_at(tab) == "B2" and toilet_is(tab, "sand")
  begin_again(tab, "Pip")
  expect potty_at(tab) is none
}

test "by day she sleeps on beside a potty that's put in her bedroom, and at night she moves out" {
  tab = open_home(pleased_biscuit())
  tab.click("Glass tower at E1")
  tab.click("Put the potty here")

  // E1 is at (795, 125), and B1 is at (345, 125).
  expect tab.attribute(css(".sleeper"), "transform") == "translate(795 125) translate(18 14)"
  expect tab.attribute(css(".potty"), "transform") == "translate(795 125) translate(-23 36)"
  scoop_and_skip(tab)
  expect tab.attribute(css(".sleeper"), "transform") == "translate(345 125) translate(0 14)"
  expect tab.is_visible("Wooden hut at B1") and tab.is_visible("Last night met 4 of 7 wishes.")
}
