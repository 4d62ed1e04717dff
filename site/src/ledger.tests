import test_tabs { BrowserTab, css }
import ./rules/home { Home }
import ./rules/sketch
import ./steps { ledger, open_home }

with test_tabs

// Each night Pip leaves two seeds at B1 and adds three to her hoard in the hut. Nobody cleans.
fn after_six_nights() -> BrowserTab {
  var neglected = Home.built(:pip, sketch.read("C=+-H"))
  for _ in 0..6 { neglected.lights_out() }
  open_home(neglected)
}

fn numbers(tab: BrowserTab, selector: Str) -> List<Int> {
  tab.texts(css(selector)).map(text => text.to_int() else panic("that isn't a number"))
}

test "every pile is counted in full, even one that's too large to draw seed by seed" {
  tab = after_six_nights()
  expect ledger(tab) == ["72", "0", "0", "30", "42"]
  expect tab.texts(css(".pile[data-peg=B1]")) == ["12"]
  expect tab.texts(css(".pile[data-peg=C1]")) == ["18"]
  expect tab.count(css(".droppings[data-peg=A1]")) == 1

  tab.click("Clean 3")
  tab.click("Sweep: 12 seeds in the tubes at B1")
  expect ledger(tab) == ["72", "12", "0", "18", "42"]
  tab.click("Wooden hut at C1")
  tab.click("Scrub")
  expect ledger(tab) == ["72", "30", "0", "0", "42"] and tab.texts(css(".dish .count")) == ["30"]
  tab.click("Undo")
  expect ledger(tab) == ["72", "12", "0", "18", "42"]
}

test "at every beat of a later night, the picture and the count agree, and add up" {
  tab = after_six_nights()
  steps.turn_lights_out(tab)
  last = tab.attribute(css("input[type=range]"), "max")?.to_int() else panic("there's no slider")
  for beat in 0..=last {
    tab.type("Time of night", "{beat}")
    [served, dish, cheeks, piles, eaten] =
      numbers(tab, ".ledger b") else panic("a figure is missing")
    expect served == 84 and dish + cheeks + piles + eaten == 84
    expect numbers(tab, ".dish .count").sum() == dish
      and numbers(tab, ".pile .count").sum() == piles
  }

  expect ledger(tab) == ["84", "0", "0", "35", "49"]
}
