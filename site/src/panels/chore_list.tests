import test_tabs { css, open_tab }
import ../steps { skip_a_night }

with test_tabs

test "the chores are the droppings and the dropped pile, and not her nest or her hoard" {
  tab = open_tab("/")
  skip_a_night(tab)
  tab.click("Clean 2")
  expect tab.texts(css(".chore span"))
    == ["Droppings in the sand bath", "4 tufts of bedding in the tubes at D2"]
  tab.click("Scoop: Droppings in the sand bath")
  expect tab.count(css(".droppings")) == 0 and tab.texts(css(".due")) == ["1"]
  tab.click("Undo")
  tab.click("Do them all")
  expect tab.is_visible("Spick and span.")
  expect tab.count(css(".tuft")) == 2
    and tab.count(css(".seed")) == 5
    and tab.count(css(".paw-mark")) == 3
}

test "droppings that were left count against the next night" {
  tab = open_tab("/")
  skip_a_night(tab)
  skip_a_night(tab)
  expect tab.is_visible("Nobody had scooped the sand bath.")
}
