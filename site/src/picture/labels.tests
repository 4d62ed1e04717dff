import json
import test_tabs { BrowserTab, css }
import ../rules/helpers { gap, peg }
import ../rules/home { Home }
import ../rules/parts { Bore }
import ../rules/sketch
import ../rules/stock { Stock }
import ../steps { open_home }

with test_tabs

data Bounds { left: F64, top: F64, right: F64, bottom: F64 }

fn bounds(tab: BrowserTab, selector: Str) -> Bounds {
  box = tab.bounding_box(css(selector))
  Bounds { left: box.x, top: box.y, right: box.x + box.width, bottom: box.y + box.height }
}

fn Bounds.overlaps(self, other: Bounds) -> Bool {
  @left < other.right and other.left < @right and @top < other.bottom and other.top < @bottom
}

// Her one room has every paw mark, with a long count in it and at each peg round it.
fn crowded_cage(bore: Bore, count: Size) -> Home {
  var drawn = sketch.read("\n\n. . +=+\n    # #\n. +=C=+\n    # #\n. . +=+")
  for each in drawn.tubes.keys() { drawn.lay_tube(each, bore) }
  var built = Home.built(:clover, drawn)
  built.lights_out()
  with_seeds_everywhere(built, count: count)
}

// Two marks share a corner with two signs, next to a third mark and the dish.
fn crowded_corner() -> Home {
  var built = Home.built(:clover, sketch.read("H=C"))
  built.lights_out()
  expect built.apply_all([
    :hang(:coconut, peg("B2")), :sign(:pantry, :coconut), :lay(gap("A1", "A2"), :narrow),
  ]) is none
  with_seeds_everywhere(built)
}

// Her marks are side by side at the board's right edge, and its bottom.
fn crowded_edge() -> Home {
  var built = helpers.pleased_biscuit()
  expect built.apply_all([:hang(:tower, peg("F4")), :hang(:hut, peg("F3"))]) is none
  with_seeds_everywhere(built)
}

fn with_seeds_everywhere(built: Home, count: Size = 888) -> Home {
  var seeds = Stock()
  for at in grid.pegs.filter(each => built.plan.has_floor(each)) {
    seeds.top_up(count)
    seeds.move_all(:dish, :pile(at))
  }

  seeds.top_up(count)
  json.decode<Home>(json.encode(built).replace(json.encode(built.seeds), json.encode(seeds)))
}

test "no paw mark or seed count overlaps another, or a sign, on a phone or a wide screen" {
  set_time_limit(2m)
  for built in [
    crowded_cage(:wide, 888), crowded_cage(:narrow, 8888), crowded_corner(), crowded_edge(),
  ] {
    tab = open_home(built)
    for width in [360, 1280] {
      tab.resize(width, 800)
      counts = [bounds(tab, ".dish .count")]
        + built.seeds.piles.map((at, _) => bounds(tab, ".pile[data-peg={at.name()}] .count"))
      marks = Role.all.map(role => bounds(tab, ".paw-mark.{role.name} rect"))
      signs = Role.all
        .filter(role => built.plan.chambers.has(built.signs.of(role)))
        .map(role => bounds(tab, ".sign.{role.name} rect"))
      for mark in marks {
        expect (marks + signs + counts).count(other => mark.overlaps(other)) == 1
      }

      // A corner's fourth label may cover a count, and in the crowded corner that's the pantry's.
      clear = if built == crowded_corner() { [bounds(tab, ".sign.bed rect")] } else { signs }
      for count in counts {
        expect (clear + counts).count(other => count.overlaps(other)) == 1
      }

      for room in built.traces.scents.values() {
        paw = bounds(tab, "[data-room={room.name}] .paw-print")
        expect not counts.any(count => paw.overlaps(count))
      }

      board = bounds(tab, ".board")
      for label in marks + signs {
        expect board.left <= label.left and label.right <= board.right
        expect board.top <= label.top and label.bottom <= board.bottom
      }
    }
  }
}

test "on a phone, each sign's and paw mark's word is at least 11 pixels high, and fits its label" {
  tab = open_home(helpers.pleased_biscuit())
  tab.resize(360, 740)
  for kind in ["sign", "paw-mark"] {
    for role in Role.all {
      (word, label) =
        (bounds(tab, ".{kind}.{role.name} text"), bounds(tab, ".{kind}.{role.name} rect"))
      expect word.bottom - word.top >= 11.0
      expect label.left <= word.left and word.right <= label.right
    }
  }
}

test "on a phone, a seed count is about as tall as a sign's word" {
  tab = open_home(with_seeds_everywhere(helpers.pleased_biscuit()))
  tab.resize(360, 740)
  word = tab.bounding_box(css(".sign.pantry text")).height
  for place in [".dish", ".pile[data-peg=B1]", ".pile[data-peg=C2]"] {
    expect 0.9 * word <= tab.bounding_box(css("{place} .count")).height <= 1.2 * word
  }
}

test "the bunting hangs clear of the column letters" {
  tab = open_home(helpers.pleased_biscuit())
  for width in [360, 1280] {
    tab.resize(width, 800)
    swags = List.filled_by(tab.count(css(".bunting > g")), i => {
      bounds(tab, ".bunting > g:nth-of-type({i + 1})")
    })

    expect swags.size == 7
    for letter in ["A", "B", "C", "D", "E", "F"] {
      box = tab.bounding_box(css(".coordinate", text: letter))
      expect swags.all(swag => swag.right <= box.x or box.x + box.width <= swag.left)
    }
  }
}
