import test_tabs { BrowserTab, css }
import ./rules/grid
import ./rules/helpers
import ./steps { open_home }

with test_tabs

// The weather that's drawn, and the pegs that have its symbol.
fn weather(tab: BrowserTab) -> Text {
  if tab.count(css(".board .weather")) == 0 { return "none" }
  label = tab.attribute(css(".board .weather"), "data-weather") else ""
  names = grid.pegs.map(peg => peg.name())
  touched = names.filter(name => tab.count(css("[data-touched={name}]")) == 1)
  "{label}: {touched.join(" ")}"
}

test "each weather is drawn on the pegs that it touches, by day and by night" {
  set_time_limit(2m)
  (top, right) = ("A1 B1 C1 D1 E1 F1 A2 B2 C2 D2 E2 F2", "D1 E1 F1 D2 E2 F2 D3 E3 F3 D4 E4 F4")
  nights: List<Text> = [
    "Full moon: {top}",
    "Door ajar: {right}",
    "none",
    "Visitors: A3 B3 C3 D3 E3 F3 A4 B4 C4 D4 E4 F4",
    "Window open: A1 B1 C1 A2 B2 C2 A3 B3 C3 A4 B4 C4",
    "Hall light: {right}",
    "Storm: {top}",
    "none",
  ]
  tab = open_home(helpers.monday_morning())
  for expected in nights {
    expect weather(tab) == expected
    steps.turn_lights_out(tab)
    expect weather(tab) == expected
    tab.click("Skip to morning")
  }
}

test "Monday replays under the full moon, even once the week is given up" {
  tab = open_home(helpers.monday_morning())
  steps.skip_a_night(tab)
  steps.give_the_week_up(tab)
  tab.reload()
  expect weather(tab) == "none"
  tab.click("Diary")
  tab.click("Watch it again")
  expect weather(tab).starts_with("Full moon")
}
