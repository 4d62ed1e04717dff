import test_tabs { BrowserTab, becomes_true, css, open_tab, wait }
import ./rules/helpers
import ./steps { open_home, scoop, seek_to_dawn }

with test_tabs

fn switch() -> Text { css(".resident > button") }

fn shows(tab: BrowserTab, time: Str) -> Bool { tab.is_visible("Golden Syrian · {time}") }

// A test's own click would refuse a button that isn't ready.
fn click_switch(tab: BrowserTab) {
  tab.point_at(switch(), 20.0, 20.0)
  tab.pointer_down()
  tab.pointer_up()
}

// Lets the night play to its end, and stops within a tenth of a second of that.
fn watch_to_the_end(tab: BrowserTab) {
  tab.set_frame_rate(10)
  seek_to_dawn(tab)
  tab.click("Play")
  expect becomes_true(5s, () => tab.is_visible("Lights out"))
}

test "a click on Skip that comes just after Monday has ended doesn't play Tuesday" {
  tab = open_home(helpers.monday_morning())
  scoop(tab)
  tab.click("Lights out")
  watch_to_the_end(tab)
  wait(100ms)
  click_switch(tab)
  expect shows(tab, "Day 3")
  scoop(tab)
  wait(2s)
  tab.click("Lights out")
  expect shows(tab, "Night 3")
}

test "pressing Enter twice on Skip doesn't start another night" {
  tab = open_tab("/")
  tab.click("Lights out")
  tab.press_in("Skip to morning", "enter")
  wait(100ms)
  tab.press("enter")
  expect shows(tab, "Day 2")
}

fn keep_holding(tab: BrowserTab, key: Str, seconds: Int) {
  for _ in 0..2 * seconds {
    wait(500ms)
    tab.key_repeat(key)
  }
}

test "holding N plays one night, and pressing it again plays the next" {
  set_time_limit(2m)
  tab = open_tab("/")
  tab.key_down("n")
  watch_to_the_end(tab)
  keep_holding(tab, "n", 5)
  expect shows(tab, "Day 2")
  tab.key_up("n")
  tab.press("n")
  expect shows(tab, "Night 2")
}

type Ending = played_out | skipped | replayed | other_tabs_visit
type Press = mouse | finger | enter | space | n

// Starts a night, or its replay, and comes back once it has just ended in that way.
fn see_night_end(ending: Ending, browser: Str) -> BrowserTab {
  tab = open_tab("/", browser: browser)
  tab.set_frame_rate(10)
  tab.click("Lights out")
  match ending {
    :played_out => watch_to_the_end(tab)
    :skipped => tab.press("m")
    :replayed => {
      tab.press("m")
      wait(2s)
      for step in ["Diary", "Watch it again", "Skip to morning"] { tab.click(step) }
    }
    :other_tabs_visit => {
      other = open_tab("/", browser: browser)
      for name in ["Pip", "Biscuit"] { steps.call_on(other, name) }
      other.close()
    }
  }

  tab
}

fn Press.key(self) -> Str? {
  if self is :mouse | :finger { none } else { @name }
}

fn Press.begin(self, tab: BrowserTab) {
  if @key() is some(key) {
    tab.focus(switch())
    tab.key_down(key)
  } else if self == :mouse {
    tab.point_at(switch(), 20.0, 20.0)
    tab.pointer_down()
  } else {
    tab.finger_down(switch(), 20.0, 20.0)
  }
}

fn Press.hold(self, tab: BrowserTab) {
  if @key() is some(key) { keep_holding(tab, key, 2) } else { wait(2s) }
}

fn Press.end(self, tab: BrowserTab) {
  if @key() is some(key) {
    tab.key_up(key)
  } else if self == :mouse {
    tab.pointer_up()
  } else {
    tab.finger_up()
  }
}

fn Press.make(self, tab: BrowserTab) {
  @begin(tab)
  @end(tab)
}

test "however a night ends, no press starts another within half a second, and any does by one" {
  set_time_limit(4m)
  for ending in Ending.all {
    for press in Press.all {
      tab = see_night_end(ending, "{ending.name} {press.name}")
      for pause in [0ms, 250ms, 250ms] {
        wait(pause)
        press.make(tab)
        expect shows(tab, "Day 2")
      }

      wait(400ms)
      press.make(tab)
      expect shows(tab, "Night 2")
      tab.close()
    }
  }
}

type Start = at_night | just_after | in_time

test "a press that's held starts a night only if Lights out was ready for it, and only one" {
  set_time_limit(4m)
  for start in Start.all {
    for press in Press.all {
      tab = open_tab("/", browser: "{start.name} {press.name}")
      tab.set_frame_rate(4)
      if start != :in_time { tab.click("Lights out") }
      if start == :just_after { tab.press("m") }
      press.begin(tab)

      // Enter and N act as they go down, and the night that they start isn't skipped by itself.
      press.hold(tab)
      if start == :in_time and press is :enter | :n { expect shows(tab, "Night 1") }
      tab.press("m")
      press.hold(tab)
      press.end(tab)
      is_still_to_play = start == :in_time and press is :mouse | :finger | :space
      expect shows(tab, if is_still_to_play { "Night 1" } else { "Day 2" })
      tab.close()
    }
  }
}

test "a double click neither skips a night nor starts a second one" {
  tab = open_tab("/")
  tab.double_click("Lights out")
  expect tab.is_visible("Golden Syrian · Night 1")
  tab.double_click("Skip to morning")
  expect tab.is_visible("Golden Syrian · Day 2")
}
