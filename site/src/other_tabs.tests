import test_tabs { BrowserTab, open_tab }
import ./rules/helpers
import ./steps {
  begin_again, call_on, open_home, saved_homes, saved_text, skip_a_night, start_a_week, store_text,
}

with test_tabs

test "a night that's being watched gives way when another tab plays the next one" {
  tab = open_tab("/")
  tab.click("Lights out")
  tab.type("Time of night", "80")
  other = open_tab("/")
  other.click("Remove")
  other.click("C2–C3, wide tube")
  skip_a_night(other)
  expect tab.is_visible("Golden Syrian · Day 3")
}

// Gives a tab another's save without telling it, as happens while a tab is frozen.
fn miss_save(tab: BrowserTab, other: BrowserTab) {
  store_text(tab, saved_text(other), is_heard: false)
}

test "a tab that missed another's nights doesn't save over them" {
  (tab, other) = (open_tab("/"), open_tab("/", browser: "other"))
  for _ in 0..3 { skip_a_night(other) }
  miss_save(tab, other)
  tab.click("Remove")
  tab.press_in("Wheel at A3", "enter")
  expect tab.is_visible("Golden Syrian · Day 4") and tab.is_visible("Wheel at A3")
  expect tab.is_visible("The game had moved on in another tab. Take a look, and try again.")
  tab.press_in("Wheel at A3", "enter")
  tab.reload()
  expect tab.is_visible("Golden Syrian · Day 4") and tab.is_visible("Hang the wheel")
}

type Deed = remodel | undo | redo | lights_out | start_over | visit

fn Deed.perform(self, tab: BrowserTab) {
  match self {
    :remodel => tab.press_in("Wooden hut at E1", "enter")
    :undo => tab.click("Undo")
    :redo => tab.click("Redo")
    :lights_out => tab.click("Lights out")
    :start_over => begin_again(tab, "Biscuit")
    :visit => call_on(tab, "Pip")
  }
}

test "nothing that's done in a tab that has fallen behind changes a saved home" {
  set_time_limit(2m)
  for deed in Deed.all {
    for name in ["Biscuit", "Pip"] {
      tab = open_tab("/", browser: "{deed.name} {name}")
      tab.click("Remove")
      for chamber in ["Wheel at A3", "Sand bath at E4"] { tab.press_in(chamber, "enter") }
      tab.click("Undo")

      // The other tab has the same home for Biscuit, and then plays her night or Pip's.
      other = open_tab("/", browser: "other {deed.name} {name}")
      store_text(other, saved_text(tab))
      call_on(other, name)
      skip_a_night(other)
      miss_save(tab, other)

      deed.perform(tab)
      expect saved_homes(tab) == saved_homes(other)
      expect tab.is_visible("Lights out") and tab.is_disabled("Undo") and tab.is_disabled("Redo")
    }
  }
}

test "a tab that missed the start of a week can't change the home behind its back" {
  (tab, other) = (open_home(helpers.pleased_biscuit()), open_tab("/", browser: "other"))
  miss_save(other, tab)
  other.reload()
  start_a_week(other)
  miss_save(tab, other)
  tab.click("Cardboard box at B3")
  tab.click("Pantry")
  expect saved_homes(tab) == saved_homes(other) and tab.is_visible("3 changes left")
}

test "no week is given up if another tab visits someone else while the question is open" {
  tab = open_home(helpers.pleased_biscuit())
  start_a_week(tab)
  tab.click("Give the week up")
  call_on(open_tab("/"), "Pip")
  tab.click("Yes, give it up")
  call_on(tab, "Biscuit")
  expect tab.is_visible("Tonight is Monday.")
  tab.click("Hamsters")
  tab.click("Start Biscuit's home over")
  expect tab.is_visible(
    "It goes back to how it was on the first day, and this week is given up. Your records are kept."
  )
}
