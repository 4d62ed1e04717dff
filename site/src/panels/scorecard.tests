import test_tabs { css, open_tab }
import ../steps { skip_a_night }

with test_tabs

test "the scorecard shows her sums for each role, best first" {
  tab = open_tab("/")
  expect not tab.is_visible("As a pantry")
  skip_a_night(tab)

  // Darkness, draft and traffic are 7, 1, 0 in the hut, 4, 5, 0 in the sand bath, 0, 1, 0 in the
  // tower, 2, 4, 6 in the wheel and 3, 7, 10 in the cage.
  expect tab.texts(css("td .room")) == ["Wooden hut", "Glass tower", "Sand bath", "Wheel", "Cage"]
  expect tab.texts(css("td .total")) == ["16", "1", "−2", "−14", "−28"]
  expect tab.texts(css("td .points"))[..7] == ["14", "−2", "0", "4", "0", "0", "0"]

  // The sand bath is seven tubes from her bed, which feels like six.
  tab.click("As a toilet")
  expect tab.texts(css("td .room"))[0] == "Sand bath" and tab.texts(css("td .total"))[0] == "21"
  expect tab.texts(css("td .points"))[..6] == ["5", "0", "12", "0", "0", "4"]

  tab.click("As a pantry")
  expect tab.texts(css("td .room"))[..3] == ["Wooden hut", "Glass tower", "Sand bath"]
  expect tab.texts(css("td .note"))[..3]
    == ["Already her bedroom", "Her choice", "Already her toilet"]
}

test "remodeling doesn't change last night's ratings" {
  tab = open_tab("/")
  skip_a_night(tab)
  tab.click("Remove")
  tab.click("Wooden hut at E1")
  expect tab.texts(css("td .total")) == ["16", "1", "−2", "−14", "−28"]
}

test "the headings give this hamster's weights" {
  tab = open_tab("/")
  tab.click("Hamsters")
  tab.click("Visit Duchess")
  skip_a_night(tab)
  expect tab.texts(css("thead th"))[2..6]
    == ["Darkness (+2)", "Draft (−4)", "Traffic (−2)", "Tubes from the dish (+1)"]
}
