import test_tabs { css, open_tab }
import ./rules/helpers
import ./steps { badges, saved_homes, start_a_week, store_text }

with test_tabs

const save_before_weeks: [u8] = embed "samples/before_weeks.json"

test "a save from before there were weeks opens with its record, and can start one" {
  tab = open_tab("/")
  store_text(tab, save_before_weeks.utf8_lossy())
  tab.reload()
  expect tab.count(css(".unreadable")) == 0 and badges(tab) == ["Agreed in 1 night"]
  expect saved_homes(tab)[:biscuit] == helpers.pleased_biscuit()
  start_a_week(tab)
  expect tab.is_visible("3 changes left")
}

const save_before_potties: [u8] = embed "samples/before_potties.json"

test "a save from before there were potties opens in the middle of its week, with the potty spare" {
  tab = open_tab("/")
  store_text(tab, save_before_potties.utf8_lossy())
  tab.reload()
  expect tab.count(css(".unreadable")) == 0 and tab.is_visible("2 changes left")

  var expected = helpers.monday_morning()
  for _ in 0..2 { helpers.scoop_and_play(edit expected) }
  expected.apply(:lay(helpers.gap("A1", "A2"), :narrow))
  expect saved_homes(tab)[:biscuit] == expected and expected.plan.potty is none
  expect badges(tab) == ["Agreed in 1 night", "Best week: 2 stars"]
}
