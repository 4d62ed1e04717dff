import test_tabs { css, open_tab }
import ./rules/helpers
import ./steps

with test_tabs

test "the first home is drawn as it's planned" {
  tab = open_tab("/")
  expect tab.count(css(".chamber")) == 5
  expect tab.attribute(css("[data-chamber=tower]"), "transform") == "translate(345 125)"
  expect tab.count(css(".tube-inside.wide")) == 9 and tab.count(css(".tube-inside.narrow")) == 2
}

test "the morning shows where she put everything, even after a reload" {
  tab = open_tab("/")
  expect tab.texts(css(".dish .count")) == ["12"] and tab.count(css(".paw-mark")) == 0
  tab.click("Lights out")
  tab.reload()

  // She sleeps in the hut at E1, behind the narrow tube that starts at D2.
  expect tab.texts(css("[data-room=hut] text")) == ["Pantry", "bedroom"]
  expect tab.texts(css("[data-room=tower] text")) == ["Bedroom", "pantry"]
  expect tab.texts(css(".paw-mark.agreed")) == ["toilet"]
  expect tab.attribute(css(".sleeper"), "transform") == "translate(795 125) translate(0 14)"
  expect tab.count(css("[data-peg=E1] .tuft")) == 2 and tab.count(css("[data-peg=D2] .tuft")) == 4
  expect tab.texts(css(".pile[data-peg=B1]")) == ["5"] and tab.count(css(".seed")) == 5
  expect tab.count(css(".droppings[data-peg=E4]")) == 1
}

test "clicking at random breaks nothing" {
  set_time_limit(2m)
  tab = open_tab("/")
  tab.set_frame_rate(4)
  tab.run_random_steps(60)
}

test "How to play explains the potty, the week and touch" {
  tab = open_tab("/")
  tab.click("How to play")
  expect tab.has_text(css(".help"), "If she can reach it, that room is her toilet")
  expect tab.is_visible("A week of weather")
  expect tab.has_text(css(".help"), "She needs 7 seeds a night")
  expect tab.has_text(css(".help"), "Two fingers scroll and zoom from anywhere, and never remodel.")
}

test "clicking at random in a week breaks nothing" {
  set_time_limit(2m)
  tab = steps.open_home(helpers.monday_morning())
  tab.set_frame_rate(4)
  tab.run_random_steps(60)
}
