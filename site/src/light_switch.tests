import test_tabs { BrowserTab, becomes_true, css, open_tab, wait }
import ./rules/helpers
import ./steps { open_home }

with test_tabs

fn switch() -> Text { css(".resident > button") }

fn shows(tab: BrowserTab, time: Str) -> Bool { tab.is_visible("Golden Syrian · {time}") }

// A test's own click would refuse a button that isn't ready.
fn click_switch(tab: BrowserTab) {
  tab.point_at(switch(), 20.0, 20.0)
  tab.pointer_down()
  tab.pointer_up()
}

// Lets the night play to its end, and stops within a tenth of a second of that.
fn watch_to_the_end(tab: BrowserTab) {
  tab.set_frame_rate(10)
  tab.type("Time of night", tab.attribute("Time of night", "max") else panic("it has an end"))
  tab.click("Play")
  expect becomes_true(5s, () => tab.is_visible("Lights out"))
}

test "a click on Skip that comes just after Monday has ended doesn't play Tuesday" {
  tab = open_home(helpers.monday_morning())
  tab.click("Clean 1")
  tab.click("Scoop: Droppings in the sand bath")
  tab.click("Lights out")
  watch_to_the_end(tab)
  wait(100ms)
  click_switch(tab)
  expect shows(tab, "Day 3")
  tab.click("Clean 1")
  tab.click("Scoop: Droppings in the sand bath")
  wait(2s)
  tab.click("Lights out")
  expect shows(tab, "Night 3")
}

test "pressing Enter twice on Skip doesn't start another night" {
  tab = open_tab("/")
  tab.click("Lights out")
  tab.press_in("Skip to morning", "enter")
  wait(100ms)
  tab.press("enter")
  expect shows(tab, "Day 2")
}

fn keep_holding(tab: BrowserTab, key: Str, seconds: Int) {
  for _ in 0..2 * seconds {
    wait(500ms)
    tab.key_repeat(key)
  }
}

test "holding N plays one night, and pressing it again plays the next" {
  set_time_limit(2m)
  tab = open_tab("/")
  tab.key_down("n")
  watch_to_the_end(tab)
  keep_holding(tab, "n", 5)
  expect shows(tab, "Day 2")
  tab.key_up("n")
  tab.press("n")
  expect shows(tab, "Night 2")
}
