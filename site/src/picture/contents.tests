import test_tabs { BoundingBox, BrowserTab, css, open_tab }
import ../rules/helpers
import ../steps { call_on, open_home, scoop_and_skip, skip_a_night }

with test_tabs

fn boxes(tab: BrowserTab, selector: Str) -> List<BoundingBox> {
  if tab.count(css(selector)) == 0 { [] } else { tab.bounding_boxes(css(selector)) }
}

fn are_apart(these: [BoundingBox], those: [BoundingBox]) -> Bool {
  these.all(one => not those.any(other => one.overlaps(other)))
}

fn are_droppings_off_dish(tab: BrowserTab) -> Bool {
  are_apart(tab.bounding_boxes(css(".droppings")), tab.bounding_boxes(css(".dish path")))
}

fn are_droppings_in_potty(tab: BrowserTab) -> Bool {
  potty = tab.bounding_box(css(".potty"))
  peg = tab.attribute(css(".potty"), "data-peg") else panic("it's at a peg")
  tab.bounding_boxes(css(".droppings[data-peg={peg}] rect")).all(each => {
    potty.x <= each.x
      and each.x + each.width <= potty.x + potty.width
      and potty.y <= each.y
      and each.y + each.height <= potty.y + potty.height
  })
}

// Whether these parts of the picture are clear of every shape that's drawn after their group.
fn is_uncovered(tab: BrowserTab, group: Str, parts: Str) -> Bool {
  later = ":is(.board {group} ~ *, .board :has({group}) ~ *)"
  shapes = ":is(path, rect, circle, ellipse, polygon, text):not(.peg-handle, .snore)"
  are_apart(tab.bounding_boxes(css(".board {group} {parts}")), boxes(tab, "{later} {shapes}"))
}

fn does_face_show(tab: BrowserTab) -> Bool { is_uncovered(tab, ".asleep", ":is(.eyelid, .skin)") }

test "in the cage, her droppings are in the potty, and off the dish with it or without it" {
  tab = open_home(helpers.pleased_biscuit())
  tab.click("Cage at C3")
  tab.click("Put the potty here")
  scoop_and_skip(tab)
  expect are_droppings_in_potty(tab) and are_droppings_off_dish(tab)
  tab.click("Cage at C3")
  tab.click("Take the potty out")
  expect are_droppings_off_dish(tab)
}

test "asleep beside the potty, Clover's face shows, and so does the count of her seeds" {
  tab = open_tab("/")
  call_on(tab, "Clover")
  tab.click("Cage at C3")
  tab.click("Put the potty here")
  skip_a_night(tab)
  expect does_face_show(tab) and are_droppings_in_potty(tab)
  expect tab.texts(css(".pile")) == ["5"] and is_uncovered(tab, ".pile", ".count")
}
