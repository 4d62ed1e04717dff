import test_tabs { BoundingBox, BrowserTab, css, open_tab }
import ../rules/helpers { gap, peg }
import ../rules/home { Home }
import ../rules/sketch
import ../steps { call_on, is_inside, open_home, scoop_and_skip, skip_a_night }

with test_tabs

fn boxes(tab: BrowserTab, selector: Str) -> List<BoundingBox> {
  if tab.count(css(selector)) == 0 { [] } else { tab.bounding_boxes(css(selector)) }
}

fn are_apart(these: [BoundingBox], those: [BoundingBox]) -> Bool {
  these.all(one => not those.any(other => one.overlaps(other)))
}

fn are_droppings_off_dish(tab: BrowserTab) -> Bool {
  are_apart(tab.bounding_boxes(css(".droppings")), tab.bounding_boxes(css(".dish path")))
}

fn are_droppings_in_potty(tab: BrowserTab) -> Bool {
  potty = tab.bounding_box(css(".potty"))
  peg = tab.attribute(css(".potty"), "data-peg") else panic("it's at a peg")
  tab.bounding_boxes(css(".droppings[data-peg={peg}] rect")).all(each => is_inside(each, potty))
}

// Whether these parts of the picture are clear of every shape that's drawn after their group.
fn is_uncovered(tab: BrowserTab, group: Str, parts: Str) -> Bool {
  later = ":is(.board {group} ~ *, .board :has({group}) ~ *)"
  shapes = ":is(path, rect, circle, ellipse, polygon, text):not(.peg-handle, .snore)"
  are_apart(
    tab.bounding_boxes(css(".board {group} {parts}")),
    boxes(tab, ":is({later}, {later} *){shapes}"),
  )
}

fn does_face_show(tab: BrowserTab) -> Bool { is_uncovered(tab, ".asleep", ":is(.eyelid, .skin)") }

test "in the cage, her droppings are in the potty, and off the dish with it or without it" {
  tab = open_home(helpers.pleased_biscuit())
  tab.click("Cage at C3")
  tab.click("Put the potty here")
  scoop_and_skip(tab)
  expect are_droppings_in_potty(tab) and are_droppings_off_dish(tab)
  tab.click("Cage at C3")
  tab.click("Take the potty out")
  expect are_droppings_off_dish(tab)
}

test "asleep beside the potty, Clover's face shows, and so does the count of her seeds" {
  tab = open_tab("/")
  call_on(tab, "Clover")
  tab.click("Cage at C3")
  tab.click("Put the potty here")
  skip_a_night(tab)
  expect does_face_show(tab) and are_droppings_in_potty(tab)
  expect tab.texts(css(".pile")) == ["5"] and is_uncovered(tab, ".pile", ".count")
}

// The cage at B2, with this room to its right unless it's the cage. Six nights without cleaning
// make every heap as large as it's drawn.
fn lived_in(room: Chamber, toilet: Chamber) -> Home {
  var drawn = Plan(peg("B2"))
  if room != :cage {
    expect drawn.hang(room, peg("C2"))
    drawn.lay_tube(gap("B2", "C2"), :wide)
  }

  drawn.set_potty(toilet)
  var built = Home.built(:clover, drawn)
  for _ in 0..6 { built.lights_out() }
  built
}

test "in any room, by day and night, droppings are in its potty and off the dish, and her face shows" {
  set_time_limit(4m)
  tab = open_tab("/")
  for room in Chamber.all {
    for toilet in Set.of([room, Chamber.cage]) {
      for potty in Set.of([some(room), some(Chamber.cage), none]) {
        var built = lived_in(room, toilet)
        built.apply(:potty(potty))
        steps.store_home(tab, built)
        expect are_droppings_off_dish(tab) and does_face_show(tab)
        if potty == toilet { expect are_droppings_in_potty(tab) }

        // The dish is full at dusk, and she's asleep at dawn.
        steps.turn_lights_out(tab)
        expect are_droppings_off_dish(tab)
        steps.seek_to_dawn(tab)
        expect are_droppings_off_dish(tab) and does_face_show(tab)
        if potty is not none { expect are_droppings_in_potty(tab) }
      }
    }
  }
}

test "her face shows beside a stack of four labels, on a phone or a wide screen" {
  var built = Home.built(:clover, sketch.read("S\n#\nC=H"))
  built.lights_out()
  expect built.apply_all([
    :hang(:sand, peg("B1")), :hang(:coconut, peg("C2")), :sign(:bed, :coconut),
    :sign(:pantry, :coconut), :sign(:toilet, :coconut),
  ]) is none
  expect built.sleeping_at() == peg("B2") and built.peg_used_as(:toilet) == peg("B1")
  tab = open_home(built)
  for width in [360, 1280] {
    tab.resize(width, 800)
    expect does_face_show(tab)
  }
}
