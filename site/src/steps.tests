// Steps and questions that several files of page tests share.
import json
import test_tabs { BrowserTab, becomes_true, css, open_tab }
import ./rules/home { Home }

// Opens a game that has just this home.
pub fn open_home(kept: Home) -> BrowserTab {
  tab = open_tab("/")
  store_home(tab, kept)
  tab
}

pub fn store_home(tab: BrowserTab, kept: Home) {
  name = kept.hamster.name
  tab.store(:local, "floor-plan", json.fill(`{"hamster":?,"homes":[[?,?]]}`, name, name, kept))
}

// The button isn't ready for a moment after a night.
pub fn turn_lights_out(tab: BrowserTab) {
  expect becomes_true(1s, () => tab.is_enabled("Lights out"))
  tab.click("Lights out")
}

pub fn skip_a_night(tab: BrowserTab) {
  turn_lights_out(tab)
  tab.click("Skip to morning")
}

pub fn start_a_week(tab: BrowserTab) {
  tab.click("Week")
  tab.click("Start a week")
}

pub fn give_the_week_up(tab: BrowserTab) {
  tab.click("Week")
  tab.click("Give the week up")
  tab.click("Yes, give it up")
}

// In Biscuit's home, once she has been pleased and has had a night.
pub fn scoop_and_skip(tab: BrowserTab) {
  tab.click("Clean 1")
  tab.click("Scoop: Droppings in the sand bath")
  skip_a_night(tab)
}

pub fn call_on(tab: BrowserTab, name: Str) {
  tab.click("Hamsters")
  tab.click("Visit {name}")
}

pub fn begin_again(tab: BrowserTab, name: Str) {
  tab.click("Hamsters")
  tab.click("Start {name}'s home over")
  tab.click("Yes, start over")
}

pub fn pick_tube(tab: BrowserTab, title: Str) { tab.click(css("[aria-label^='{title} tubes']")) }

// How many wide and narrow tubes the toolbar says are left.
pub fn tubes_left(tab: BrowserTab) -> List<Text> { tab.texts(css(".toolbar .left")) }

pub fn shows_tube(tab: BrowserTab, gap: Str, bore: Str) -> Bool {
  tab.count(css(".tube-inside.{bore}[data-gap='{gap}']")) == 1
}
