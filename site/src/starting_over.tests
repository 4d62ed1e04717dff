import test_tabs { open_tab }
import ./rules/helpers
import ./steps { begin_again, call_on, saved_text, skip_a_night }

with test_tabs

test "declining to start over changes nothing" {
  tab = open_tab("/")
  skip_a_night(tab)
  tab.click("Hamsters")
  tab.click("Start Biscuit's home over")
  tab.click("Cancel")
  tab.click("Close")
  expect tab.is_visible("Golden Syrian · Day 2")
}

type Dismissal = cancel | escape | back | reload

test "however the question is dismissed, on day 1 or later, the home isn't started over" {
  set_time_limit(4m)
  for dismissal in Dismissal.all {
    for nights in 0..=1 {
      tab = open_tab("/", browser: "{dismissal.name} {nights}")
      if dismissal == :back { tab.visit("/#later") }
      if nights > 0 { skip_a_night(tab) }
      tab.click("Hang the cardboard box")
      tab.press_in("Peg at F2", "enter")
      before = saved_text(tab)
      tab.click("Hamsters")
      tab.click("Start Biscuit's home over")
      expect tab.is_visible("Yes, start over")
      match dismissal {
        :cancel => tab.click("Cancel")
        :escape => tab.press("escape")
        :back => tab.back()
        :reload => tab.reload()
      }

      expect not tab.is_visible("Yes, start over") and saved_text(tab) == before
      if tab.is_visible("Close") { tab.click("Close") }
      expect tab.is_visible("Cardboard box at F2")
      if dismissal is :cancel | :escape {
        tab.click("Undo")
        expect tab.is_visible("Hang the cardboard box")
      }
    }
  }
}

test "starting over resets only this hamster's home, and can't be undone" {
  tab = open_tab("/")
  skip_a_night(tab)
  call_on(tab, "Duchess")
  skip_a_night(tab)
  tab.click("Remove")
  tab.click("Coconut at D1")
  begin_again(tab, "Duchess")
  expect tab.is_visible("Long-haired Syrian · Day 1") and tab.is_visible("Coconut at D1")
  expect tab.is_disabled("Undo")
  call_on(tab, "Biscuit")
  expect tab.is_visible("Golden Syrian · Day 2")
}

test "nobody is started over if another tab visits her while the question is open" {
  tab = open_tab("/")
  skip_a_night(tab)
  other = open_tab("/")
  tab.click("Hamsters")
  tab.click("Start Biscuit's home over")
  call_on(other, "Pip")
  skip_a_night(other)
  tab.click("Yes, start over")
  expect other.is_visible("Roborovski dwarf · Day 2")
}
