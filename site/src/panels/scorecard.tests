import test_tabs { BrowserTab, css, open_tab }
import ../rules/helpers
import ../steps { give_the_week_up, open_home, skip_a_night, start_a_week }

with test_tabs

test "the scorecard shows her sums for each role, best first" {
  tab = open_tab("/")
  expect not tab.is_visible("As a pantry")
  skip_a_night(tab)

  // Darkness, draft and traffic are 7, 1, 0 in the hut, 4, 5, 0 in the sand bath, 0, 1, 0 in the
  // tower, 2, 4, 6 in the wheel and 3, 7, 10 in the cage.
  expect tab.texts(css("td .room")) == ["Wooden hut", "Glass tower", "Sand bath", "Wheel", "Cage"]
  expect tab.texts(css("td .total")) == ["16", "1", "−2", "−14", "−28"]
  expect tab.texts(css("td .points"))[..7] == ["14", "−2", "0", "4", "0", "0", "0"]

  // The sand bath is seven tubes from her bed, which feels like six.
  tab.click("As a toilet")
  expect tab.texts(css("td .room"))[0] == "Sand bath" and tab.texts(css("td .total"))[0] == "21"
  expect tab.texts(css("td .points"))[..6] == ["5", "0", "12", "0", "0", "4"]

  tab.click("As a pantry")
  expect tab.texts(css("td .room"))[..3] == ["Wooden hut", "Glass tower", "Sand bath"]
  expect tab.texts(css("td .note"))[..3]
    == ["Already her bedroom", "Her choice", "Already her toilet"]
}

test "remodeling doesn't change last night's ratings" {
  tab = open_tab("/")
  skip_a_night(tab)
  tab.click("Remove")
  tab.click("Wooden hut at E1")
  expect tab.texts(css("td .total")) == ["16", "1", "−2", "−14", "−28"]
}

test "the headings give this hamster's weights" {
  tab = open_tab("/")
  tab.click("Hamsters")
  tab.click("Visit Duchess")
  skip_a_night(tab)
  expect tab.texts(css("thead th"))[2..6]
    == ["Darkness (+2)", "Draft (−4)", "Traffic (−2)", "Tubes from the dish (+1)"]
}

fn totals(tab: BrowserTab) -> List<Text> {
  (rooms, points) = (tab.texts(css("td .room")), tab.texts(css("td .total")))
  List.filled_by(rooms.size, i => "{rooms[i]} {points[i]}")
}

test "in a week, Tonight has her scores and choices, and last night keeps its own weather" {
  tab = open_home(helpers.pleased_biscuit())
  expect not tab.is_visible("Tonight")
  start_a_week(tab)
  tab.click("Wishes")
  expect totals(tab)[0] == "Glass tower 14"
  tab.click("Tonight")
  expect totals(tab)[0] == "Glass tower 7" and tab.texts(css("td .note"))[0] == "Her choice"
  expect tab.texts(css(".choices")) == [
    "As the home stands, her bedroom will be the glass tower, her pantry the cardboard box, and her toilet the sand bath.",
  ]
  tab.click("As a pantry")
  expect totals(tab).has("Cardboard box −10") and totals(tab).has("Wooden hut −12")
  expect tab.texts(css("tr:has(.chosen) .room")) == ["Cardboard box"]

  tab.click("As a bedroom")
  tab.click("Glass tower at E1")
  tab.click("Take the blanket off")
  expect totals(tab)[0] == "Glass tower 5"
  promised = tab.texts(css("td"))
  tab.click("Last night")
  expect totals(tab)[0] == "Glass tower 14"

  skip_a_night(tab)
  expect tab.texts(css("td")) == promised
  tab.click("Tonight")
  give_the_week_up(tab)
  expect tab.texts(css("td")) == promised
  expect tab.is_visible("How Biscuit rated the rooms last night")
}

test "the ratings say when the potty decided her toilet, and Tonight goes by it" {
  var built = helpers.monday_morning()
  expect built.apply_all([:scoop(:sand), :potty(:carton)]) is none
  tab = open_home(built)
  tab.click("As a toilet")
  expect not tab.has_text(css(".scorecard"), "potty")

  tab.click("Tonight")
  expect tab.texts(css(".choices")) == [
    "As the home stands, her bedroom will be the glass tower, her pantry the wooden hut, and her toilet the cardboard box.",
  ]
  expect totals(tab)[0] == "Sand bath 24"
  expect tab.texts(css("tr:has(.chosen) :is(.room, .total, .note)"))
    == ["Cardboard box", "9", "Her choice, for the potty"]
  expect tab.has_text(css(".scorecard"), "The potty makes the cardboard box her toilet")

  promised = tab.texts(css("td"))
  skip_a_night(tab)
  tab.click("As a toilet")
  expect tab.texts(css("td")) == promised
}

test "on a phone, upright or on its side, all of a room's ratings show without scrolling sideways" {
  set_time_limit(2m)
  tab = open_home(helpers.monday_morning())
  tab.click("As a pantry")
  for width in [320, 360, 568, 740, 842, 844, 932] {
    tab.resize(width, 700)
    card = tab.bounding_box(css(".scorecard"))
    for column in 1..=11 {
      cell = tab.bounding_box(css("tbody tr:has(.chosen) > :nth-child({column})"))
      expect cell.width > 0.0 and card.x <= cell.x and cell.x + cell.width <= card.x + card.width
    }

    expect not tab.overflows_horizontally(css("html"))
  }
}
