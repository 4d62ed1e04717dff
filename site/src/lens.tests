import test_tabs { BrowserTab, css, open_tab }
import ./rules/helpers
import ./steps

with test_tabs

// The chambers read from the top: tower, hut, wheel, cage and sand bath.
fn levels(tab: BrowserTab) -> List<Text> { tab.texts(css(".readings .level")) }

test "each lens shows its own measure, and a second press puts it away" {
  tab = open_tab("/")
  tab.click("Darkness")
  expect levels(tab) == ["0", "7", "2", "3", "4"]
  expect tab.texts(css(".readings [data-peg=F4]")) == ["+4"]
  tab.click("Draft")
  expect levels(tab) == ["1", "1", "4", "7", "5"]
  expect tab.texts(css(".readings [data-peg=F1]")) == ["+1"]
  tab.click("Traffic")
  expect levels(tab) == ["0", "0", "6", "10", "0"]
  tab.click("Distance")
  expect levels(tab) == ["3", "4", "2", "0", "3"]
  tab.click("Distance")
  expect levels(tab) == []
}

test "a chamber that isn't joined has no distance" {
  tab = open_tab("/")
  tab.click("Distance")
  tab.click("Hang the cardboard box")
  tab.click("Peg at A1")
  expect levels(tab)[0] == "–"
}

test "in a week, the lenses and the room cards show tonight's figures" {
  tab = steps.open_home(helpers.monday_morning())
  tab.click("Darkness")

  // The chambers read hut, tower, wheel, box, cage and sand bath.
  expect levels(tab) == ["0", "1", "2", "5", "3", "4"]
  expect tab.texts(css(".readings [data-peg=F2], .readings [data-peg=F3]")) == ["−2", "+3"]
  tab.click("Glass tower at E1")
  expect tab.texts(css(".gauge b")) == ["1", "1", "0"]
  expect tab.is_visible("Full moon tonight, so these include darkness −5.")
  tab.click("Take the blanket off")
  expect levels(tab)[1] == "0" and tab.texts(css(".gauge b"))[0] == "0"
  tab.click("Sand bath at E4")
  expect tab.count(css(".tonight")) == 0

  steps.skip_a_night(tab)
  tab.click("Draft")
  expect levels(tab) == ["2", "6", "4", "4", "7", "10"]
}
