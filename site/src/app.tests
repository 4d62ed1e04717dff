import test_tabs { css, open_blank_tab, open_tab }
import ./rules/helpers
import ./steps

with test_tabs

test "the first home is drawn as it's planned" {
  tab = open_tab("/")
  expect tab.count(css(".chamber")) == 5
  expect tab.attribute(css("[data-chamber=tower]"), "transform") == "translate(345 125)"
  expect tab.count(css(".tube-inside.wide")) == 9 and tab.count(css(".tube-inside.narrow")) == 2
}

test "the morning shows where she put everything, even after a reload" {
  tab = open_tab("/")
  expect tab.texts(css(".dish .count")) == ["12"] and tab.count(css(".paw-mark")) == 0
  tab.click("Lights out")
  tab.reload()

  // She sleeps in the hut at E1, behind the narrow tube that starts at D2.
  expect tab.texts(css("[data-room=hut] text")) == ["Pantry", "bedroom"]
  expect tab.texts(css("[data-room=tower] text")) == ["Bedroom", "pantry"]
  expect tab.texts(css(".paw-mark.agreed")) == ["toilet"]
  expect tab.attribute(css(".sleeper"), "transform") == "translate(795 125) translate(0 14)"
  expect tab.count(css("[data-peg=E1] .tuft")) == 2 and tab.count(css("[data-peg=D2] .tuft")) == 4
  expect tab.texts(css(".pile[data-peg=B1]")) == ["5"] and tab.count(css(".seed")) == 5
  expect tab.count(css(".droppings[data-peg=E4]")) == 1
}

test "a double click neither skips a night nor starts a second one" {
  tab = open_tab("/")
  tab.double_click("Lights out")
  expect tab.is_visible("Golden Syrian · Night 1")
  tab.double_click("Skip to morning")
  expect tab.is_visible("Golden Syrian · Day 2")
}

test "it fits a phone, where a finger can lay tubes" {
  tab = open_blank_tab()
  tab.add_touch_screen()
  tab.resize(360, 740)
  tab.visit("/")
  tab.tap("Narrow tubes, 6 left")
  tab.finger_down(css("#peg-F1"), 20.0, 20.0)
  tab.finger_move(css("#peg-F3"), 20.0, 20.0)
  tab.finger_up()
  expect steps.tubes_left(tab) == ["3", "4"] and steps.shows_tube(tab, "F2–F3", "narrow")
  tab.tap("Lights out")
  expect not tab.overflows_horizontally(css("html"))
  tab.tap("Skip to morning")
  expect tab.is_visible("As a toilet") and not tab.overflows_horizontally(css("html"))
}

test "clicking at random breaks nothing" {
  set_time_limit(2m)
  tab = open_tab("/")
  tab.set_frame_rate(4)
  tab.run_random_steps(60)
}

test "How to play explains the potty, the week and touch" {
  tab = open_tab("/")
  tab.click("How to play")
  expect tab.has_text(css(".help"), "If she can reach it, that room is her toilet")
  expect tab.is_visible("A week of weather")
  expect tab.has_text(css(".help"), "She needs 7 seeds a night")
  expect tab.has_text(css(".help"), "Two fingers scroll and zoom from anywhere, and never remodel.")
}

test "clicking at random in a week breaks nothing" {
  set_time_limit(2m)
  tab = steps.open_home(helpers.monday_morning())
  tab.set_frame_rate(4)
  tab.run_random_steps(60)
}
