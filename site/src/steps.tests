// Steps and questions that several files of page tests share.
import json
import test_tabs { BoundingBox, BrowserTab, becomes_true, css, open_tab }
import ./rules/home { Home }
import ./rules/tastes { Hamster }
import ./saved { Saved }

// Opens a game that has just this home.
pub fn open_home(kept: Home) -> BrowserTab {
  tab = open_tab("/")
  store_home(tab, kept)
  tab
}

pub fn store_home(tab: BrowserTab, kept: Home) {
  name = kept.hamster.name
  store_text(tab, json.fill(`{"hamster":?,"homes":[[?,?]]}`, name, name, kept))
}

// The page takes it for another tab's save. If it isn't heard, the page misses it, as a frozen tab
// does.
pub fn store_text(tab: BrowserTab, text: Str, is_heard: Bool = true) {
  tab.store(:local, "floor-plan", text, is_heard: is_heard)
}

// It's none until the game's first save.
pub fn stored_text(tab: BrowserTab) -> Text? { tab.stored(:local, "floor-plan") }

pub fn saved_text(tab: BrowserTab) -> Text { stored_text(tab) else panic("nothing was saved") }

pub fn saved_homes(tab: BrowserTab) -> Map<Hamster, Home> {
  json.try_decode<Saved>(saved_text(tab))?.homes else panic("the save can't be read")
}

// The README's first game, up to Lights out. The tower gets the blanket and the dark peg at E1,
// with wide tubes all the way there.
pub fn please_biscuit(tab: BrowserTab) {
  tab.click("Wooden hut at E1")
  tab.click("Hang elsewhere")
  tab.click("Glass tower at B1")
  tab.click("Glass tower at E1")
  tab.click("Add a blanket (1 left)")
  tab.click("Hang the cardboard box")
  tab.click("Peg at B3")
  pick_tube(tab, "Wide")
  tab.click("D1–D2, narrow tube")
  tab.click("D1–E1, narrow tube")
}

// The button isn't ready for a moment after a night.
pub fn turn_lights_out(tab: BrowserTab) {
  expect becomes_true(1s, () => tab.is_enabled("Lights out"))
  tab.click("Lights out")
}

pub fn skip_a_night(tab: BrowserTab) {
  turn_lights_out(tab)
  tab.click("Skip to morning")
}

pub fn seek_to_dawn(tab: BrowserTab) {
  tab.type("Time of night", tab.attribute("Time of night", "max") else panic("it has an end"))
}

pub fn start_a_week(tab: BrowserTab) {
  tab.click("Week")
  tab.click("Start a week")
}

pub fn give_the_week_up(tab: BrowserTab) {
  tab.click("Week")
  tab.click("Give the week up")
  tab.click("Yes, give it up")
}

// It has to be the only chore, as it is each morning once Biscuit has been pleased.
pub fn scoop(tab: BrowserTab, room: Str = "sand bath") {
  tab.click("Clean 1")
  tab.click("Scoop: Droppings in the {room}")
}

pub fn scoop_and_skip(tab: BrowserTab, room: Str = "sand bath") {
  scoop(tab, room: room)
  skip_a_night(tab)
}

pub fn call_on(tab: BrowserTab, name: Str) {
  tab.click("Hamsters")
  tab.click("Visit {name}")
}

pub fn begin_again(tab: BrowserTab, name: Str) {
  tab.click("Hamsters")
  tab.click("Start {name}'s home over")
  tab.click("Yes, start over")
}

pub fn pick_tube(tab: BrowserTab, title: Str) { tab.click(css("[aria-label^='{title} tubes']")) }

pub fn move_over(tab: BrowserTab, peg: Str) { tab.point_at(css("#peg-{peg}"), 40.0, 40.0) }

pub fn press_on(tab: BrowserTab, peg: Str) {
  move_over(tab, peg)
  tab.pointer_down()
}

// How many wide and narrow tubes the toolbar says are left.
pub fn tubes_left(tab: BrowserTab) -> List<Text> { tab.texts(css(".toolbar .left")) }

pub fn shows_tube(tab: BrowserTab, gap: Str, bore: Str) -> Bool {
  tab.count(css(".tube-inside.{bore}[data-gap='{gap}']")) == 1
}

// The seeds served, in the dish, in her cheeks, in piles and eaten.
pub fn ledger(tab: BrowserTab) -> List<Text> { tab.texts(css(".ledger b")) }

// Every hamster's records.
pub fn badges(tab: BrowserTab) -> List<Text> {
  tab.click("Hamsters")
  found = tab.texts(css(".hamster .badge"))
  tab.click("Close")
  found
}

pub fn right(box: BoundingBox) -> F64 { box.x + box.width }

pub fn is_inside(inner: BoundingBox, outer: BoundingBox) -> Bool {
  outer.x <= inner.x
    and right(inner) <= right(outer)
    and outer.y <= inner.y
    and inner.y + inner.height <= outer.y + outer.height
}
