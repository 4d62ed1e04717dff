import test_tabs { BrowserTab, css, open_tab }
import ../steps { ledger, skip_a_night }

with test_tabs

fn levels(tab: BrowserTab) -> List<Text> { tab.texts(css(".gauge b")) }

test "a room's gauges follow its blanket and its place" {
  tab = open_tab("/")
  tab.click("Glass tower at B1")
  expect levels(tab) == ["0", "1", "0"] and tab.is_visible("3 tubes from the dish.")
  tab.click("Add a blanket (1 left)")
  expect levels(tab) == ["4", "1", "0"] and tab.count(css("[data-chamber=tower] .blanket")) == 1

  // B3 is between the wheel and the cage, with a wide tube on each side.
  tab.click("Hang elsewhere")
  tab.click("Peg at B3")
  expect levels(tab) == ["5", "2", "5"] and tab.is_visible("1 tube from the dish.")

  tab.click("Wooden hut at E1")
  tab.click("Add a blanket (0 left)")
  expect tab.is_visible("You have no blanket to spare.") and levels(tab) == ["7", "1", "0"]
}

test "a sign can be moved, unless the owner's heart is set on it" {
  tab = open_tab("/")
  tab.click("Rooms")
  tab.click("Wheel")
  tab.click("Toilet")
  tab.click("Bedroom")
  expect tab.texts(css("[data-room=wheel] .sign")) == ["Toilet"]
  expect tab.is_visible("That sign stays where it is. Your heart is set on it.")
}

test "scrubbing her pantry puts the hoard in the dish, and she sulks" {
  tab = open_tab("/")
  skip_a_night(tab)
  tab.click("Glass tower at B1")
  expect tab.texts(css(".holdings")) == ["It has 5 seeds and the scent of her pantry."]
  expect tab.is_visible("Scrubbing this room or removing it will upset her. Moving it won't.")
  tab.click("Scrub")
  expect tab.texts(css(".holdings")) == ["Nothing of hers is here."]
  expect ledger(tab) == ["12", "5", "0", "0", "7"]
  skip_a_night(tab)
  expect tab.texts(css(".unmet .title")).has("Her nest and hoard left alone")
}

test "a room's page closes when its chamber is removed" {
  tab = open_tab("/")
  tab.click("Wheel at A3")
  expect levels(tab) == ["2", "4", "6"]
  tab.click("Remove")
  tab.click("Wheel at A3")
  expect levels(tab) == [] and tab.is_visible("You would like")
}

test "other rooms' cards warn that she'll sulk, until the scrub is undone" {
  warning = "You've cleared out her things, so she'll sulk tonight."
  tab = open_tab("/")
  skip_a_night(tab)
  tab.click("Glass tower at B1")
  tab.click("Scrub")
  tab.click("Sand bath at E4")
  expect tab.is_visible(warning)
  tab.click("Undo")
  expect not tab.is_visible(warning)
  skip_a_night(tab)
  expect tab.texts(css(".met .title")).has("Her nest and hoard left alone")
}
