import json
import test_tabs { BoundingBox, BrowserTab, css }
import ../rules/helpers { gap, peg }
import ../rules/home { Home }
import ../rules/parts { Bore }
import ../rules/sketch
import ../rules/stock { Stock }
import ../steps { is_inside, open_home, right }

with test_tabs

fn box(tab: BrowserTab, selector: Str) -> BoundingBox { tab.bounding_box(css(selector)) }

// Her one room has every paw mark, with a long count in it and at each peg round it.
fn crowded_cage(bore: Bore, count: Size) -> Home {
  var drawn = sketch.read("\n\n. . +=+\n    # #\n. +=C=+\n    # #\n. . +=+")
  for each in drawn.tubes.keys() { drawn.lay_tube(each, bore) }
  var built = Home.built(:clover, drawn)
  built.lights_out()
  with_seeds_everywhere(built, count: count)
}

// Two marks share a corner with two signs, next to a third mark and the dish.
fn crowded_corner() -> Home {
  var built = Home.built(:clover, sketch.read("H=C"))
  built.lights_out()
  expect built.apply_all([
    :hang(:coconut, peg("B2")), :sign(:pantry, :coconut), :lay(gap("A1", "A2"), :narrow),
  ]) is none
  with_seeds_everywhere(built)
}

// Her marks are side by side at the board's right edge, and its bottom.
fn crowded_edge() -> Home {
  var built = helpers.pleased_biscuit()
  expect built.apply_all([:hang(:tower, peg("F4")), :hang(:hut, peg("F3"))]) is none
  with_seeds_everywhere(built)
}

fn with_seeds_everywhere(built: Home, count: Size = 888) -> Home {
  var seeds = Stock()
  for at in grid.pegs.filter(each => built.plan.has_floor(each)) {
    seeds.top_up(count)
    seeds.move_all(:dish, :pile(at))
  }

  seeds.top_up(count)
  json.decode<Home>(json.encode(built).replace(json.encode(built.seeds), json.encode(seeds)))
}

test "no paw mark or seed count overlaps another, or a sign, on a phone or a wide screen" {
  set_time_limit(2m)
  for built in [
    crowded_cage(:wide, 888), crowded_cage(:narrow, 8888), crowded_corner(), crowded_edge(),
  ] {
    tab = open_home(built)
    for width in [360, 1280] {
      tab.resize(width, 800)
      counts = [box(tab, ".dish .count")]
        + built.seeds.piles.map((at, _) => box(tab, ".pile[data-peg={at.name()}] .count"))
      marks = Role.all.map(role => box(tab, ".paw-mark.{role.name} rect"))
      signs = Role.all
        .filter(role => built.plan.chambers.has(built.signs.of(role)))
        .map(role => box(tab, ".sign.{role.name} rect"))
      for mark in marks {
        expect (marks + signs + counts).count(other => mark.overlaps(other)) == 1
      }

      // A corner's fourth label may cover a count, and in the crowded corner that's the pantry's.
      clear = if built == crowded_corner() { [box(tab, ".sign.bed rect")] } else { signs }
      for count in counts {
        expect (clear + counts).count(other => count.overlaps(other)) == 1
      }

      for room in built.traces.scents.values() {
        paw = box(tab, "[data-room={room.name}] .paw-print")
        expect not counts.any(count => paw.overlaps(count))
      }

      board = box(tab, ".board")
      for label in marks + signs { expect is_inside(label, board) }
    }
  }
}

test "on a phone, each sign's and paw mark's word is at least 11 pixels high, and fits its label" {
  tab = open_home(helpers.pleased_biscuit())
  tab.resize(360, 740)
  for kind in ["sign", "paw-mark"] {
    for role in Role.all {
      (word, label) = (box(tab, ".{kind}.{role.name} text"), box(tab, ".{kind}.{role.name} rect"))
      expect word.height >= 11.0
      expect label.x <= word.x and right(word) <= right(label)
    }
  }
}

test "on a phone, a seed count is about as tall as a sign's word" {
  tab = open_home(with_seeds_everywhere(helpers.pleased_biscuit()))
  tab.resize(360, 740)
  word = box(tab, ".sign.pantry text").height
  for place in [".dish", ".pile[data-peg=B1]", ".pile[data-peg=C2]"] {
    expect 0.9 * word <= box(tab, "{place} .count").height <= 1.2 * word
  }
}

test "the bunting hangs clear of the column letters" {
  tab = open_home(helpers.pleased_biscuit())
  for width in [360, 1280] {
    tab.resize(width, 800)
    swags = List.filled_by(tab.count(css(".bunting > g")), i => {
      box(tab, ".bunting > g:nth-of-type({i + 1})")
    })

    expect swags.size == 7
    for letter in ["A", "B", "C", "D", "E", "F"] {
      column = tab.bounding_box(css(".coordinate", text: letter))
      expect swags.all(swag => right(swag) <= column.x or right(column) <= swag.x)
    }
  }
}
