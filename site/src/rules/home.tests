import ./helpers { gap, peg }

// She sleeps in the box at D1, keeps five seeds in the hut at C1, and uses the sand bath at A1.
fn after_one_night() -> Home {
  var home = Home.built(:biscuit, sketch.read("S=C=H=B"))
  home.lights_out()
  home
}

test "a night leaves her scent and her droppings, and the next evening fills the dish" {
  var home = after_one_night()
  expect home.sleeping_at() == peg("D1") and home.traces.droppings.get(:sand) == 1
  home.lights_out()
  expect (home.nights, home.seeds.served, home.seeds.eaten) == (2, 24, 14)
  expect home.traces.droppings.get(:sand) == 2
}

test "droppings build up for nine nights, and no further" {
  var home = Home.built(:biscuit, sketch.read("C"))
  for nights in 1..=11 {
    home.lights_out()
    expect home.traces.droppings.get(:cage).map(count => Int(count)) == min(nights, 9)
  }
}

// Lights out in a save that was edited to have these counts, with nothing in the dish or the rack.
// All her seeds and tufts are in her cheeks, where they're added together.
fn refusal_with(nights: Size, seeds: Int, tufts: Int) -> Refusal? {
  fresh = Home.built(:biscuit, sketch.read("C=+-H"))
  edited = json.encode(fresh)
    .replace(`"nights":0`, `"nights":` + "{nights}")
    .replace(json.encode(fresh.seeds), json.fill(`{"served":?,"cheeks":?}`, seeds, seeds))
    .replace(json.encode(fresh.bedding), json.fill(`{"served":?,"cheeks":?}`, tufts, tufts))
  var home = json.decode<Home>(edited)
  home.lights_out() catch why { return why }
  none
}

const most = Int.max_value()

test refusal_with {
  (1 << 56) - 1, 0, 0           => none
  1 << 56, 0, 0                 => some(:out_of_nights)
  0, most - 18, 0               => none
  0, most - 17, 0               => some(:too_much_to_count)
  0, 0, most                    => some(:too_much_to_count)
  0, most / 2 + 1, most / 2 + 1 => some(:too_much_to_count)
  0, most, most                 => some(:too_much_to_count)
}

// How many of her six tufts she gets through a narrow tube on her first night.
fn tufts_squeezed_through(hamster: Hamster) -> Int {
  var home = Home.built(hamster, sketch.read("C=+-H"))
  home.lights_out()
  home.bedding.at(:pile(peg("C1")))
}

test tufts_squeezed_through {
  :biscuit => 2
  :pip     => 4
  :duchess => 0
  :pepper  => 2
  :waffles => 1
  :clover  => 3
}

test "scooping and sweeping leave her scent, her nest and her hoard" {
  var home = after_one_night()
  home.apply(:scoop(:sand))
  home.apply(:sweep(:seeds, peg("C1")))
  home.apply(:sweep(:bedding, peg("D1")))
  expect home.traces.droppings.is_empty() and home.traces.scents.size == 3 and not home.is_upset
  expect home.seeds.in_piles() == 5 and home.bedding.in_piles() == 6
}

test "scrubbing her toilet only loses the scent, but scrubbing her pantry upsets her" {
  var home = after_one_night()
  home.apply(:scrub(:sand))
  expect not home.is_upset and not home.traces.scents.has(:toilet)
  home.apply(:scrub(:hut))
  expect home.is_upset and home.seeds.dish == 5
  home.lights_out()
  expect not home.is_upset and home.last_night?.was_upset == true
}

test "turned out of her nest, she doesn't sleep in her toilet while there's another room" {
  var home = Home.built(:biscuit, sketch.read("C=H"))
  home.lights_out()
  home.apply(:scrub(:hut))
  expect home.peg_used_as(:toilet) == peg("A1") and home.sleeping_at() == peg("B1")
  home.lights_out()
  expect home.replay().map(played => played.trail.beats[0].at) == peg("B1")
  home.apply(:take_down(:hut))
  expect home.sleeping_at() == peg("A1")
}

test "chambers that trade places take their contents along" {
  var home = after_one_night()
  home.apply(:hang(:hut, peg("D1")))
  expect home.plan.chamber_at(peg("C1")) == :carton and home.sleeping_at() == peg("C1")
  expect home.seeds.at(:pile(peg("D1"))) == 5 and home.bedding.at(:pile(peg("C1"))) == 6
}

test "the potty travels with its chamber, stays through a scrub, and is spare once that's down" {
  var home = after_one_night()
  expect home.plan.potty is none
  expect home.apply_all([
    :potty(:cage), :potty(:hut), :hang(:hut, peg("D1")), :scrub(:hut), :take_down(:sand),
  ]) is none
  expect home.plan.potty == :hut
  expect home.apply_all([:take_down(:hut), :hang(:hut, peg("D1"))]) is none
  expect home.plan.potty is none
}

test "seeds in a tube that's taken away go back in the dish" {
  var home = Home.built(:biscuit, sketch.read("C=+-H"))
  home.lights_out()
  home.apply(:lift(gap("A1", "B1")))
  expect home.seeds.dish == 0
  home.apply(:lift(gap("B1", "C1")))
  expect home.seeds.dish == 5
}

test "bedding that's scrubbed out, swept up or left in a removed part goes back in the rack" {
  var home = Home.built(:biscuit, sketch.read("C=+-H"))
  home.lights_out()

  // Two tufts are in her nest in the hut, and she left four at B1.
  cases: List<(List<Change>, Int)> = [
    ([:scrub(:hut)], 2),
    ([:take_down(:hut)], 2),
    ([:sweep(:bedding, peg("B1"))], 4),
    ([:lift(gap("A1", "B1")), :lift(gap("B1", "C1"))], 4),
  ]
  for (changes, in_rack) in cases {
    var cleaned = copy home
    expect cleaned.apply_all(changes) is none
    expect (cleaned.bedding.dish, cleaned.bedding.in_piles()) == (in_rack, 6 - in_rack)
  }
}

test "a run of changes stops at the first that's refused, and keeps those before it" {
  var home = after_one_night(), expected = after_one_night()
  expected.apply(:scoop(:sand))
  expect home.apply_all([:scoop(:sand), :take_down(:cage), :scrub(:hut)]) == Refusal.cage_stays
  expect home == expected and home.seeds.in_piles() == 5
}

test "some changes are refused" {
  var home = after_one_night()
  home.apply(:cover(:hut, true))
  expect home.apply(:cover(:sand, true)) fails Refusal.out_of_blankets
  expect home.apply(:hang(:cage, peg("F4"))) fails Refusal.cage_stays
  expect home.apply(:hang(:hut, peg("B1"))) fails Refusal.cage_stays
  expect home.apply(:take_down(:cage)) fails Refusal.cage_stays
  expect home.apply(:hang(:tower, peg("C1"))) fails Refusal.peg_taken
  expect home.apply(:hang(:teapot, peg("F4"))) fails Refusal.no_such_chamber
  expect home.apply(:potty(:tower)) fails Refusal.no_such_chamber
  expect home.apply(:sign(:bed, :hut)) fails Refusal.heart_set
}

test "no run of days uses more than the kit, or leaves a pile in midair" (
  hamster: Hamster,
  days: List<List<Change>>,
) {
  var home = Home(hamster)
  for changes in days {
    for change in changes {
      home.apply(change) catch _ { continue }
    }

    home.lights_out()
    expect Bore.all.all(bore => home.spare_tubes(bore) >= 0) and home.spare_blankets() >= 0
    expect home.seeds.piles.all((at, _) => home.plan.has_floor(at)) and home.seeds.cheeks == 0
    expect home.bedding.piles.all((at, _) => home.plan.has_floor(at)) and home.bedding.cheeks == 0
    expect json.try_decode<Home>(json.encode(home)) == home
  }
}

// All of a home that the owner can change, apart from its piles.
data Fittings {
  chambers: Map<Chamber, Peg>,
  tubes: Map<Gap, Bore>,
  covered: Set<Chamber>,
  potty: Chamber?,
  signs: Choice,
  traces: Traces,
  is_upset: Bool,
}

fn fittings(home: Home) -> Fittings {
  Fittings {
    chambers: home.plan.chambers,
    tubes: home.plan.tubes,
    covered: home.plan.covered,
    potty: home.plan.potty,
    signs: home.signs,
    traces: home.traces,
    is_upset: home.is_upset,
  }
}

// The plain way to make a change that isn't refused.
fn Fittings.apply(edit self, change: Change) {
  match change {
    :lay(laid, bore) => @tubes[laid] = bore
    :lift(lifted) => @tubes.retain((each, _) => each != lifted)
    :hang(chamber, to) => {
      for other in @chambers.keys() {
        if @chambers[other] == to { @chambers[other] = @chambers[chamber] }
      }

      @chambers[chamber] = to
    }
    :take_down(chamber) => {
      @apply(:scrub(chamber))
      @apply(:cover(chamber, false))
      if @potty == chamber { @apply(:potty(none)) }
      @chambers.retain((each, _) => each != chamber)
    }
    :cover(chamber, true) => @covered.add(chamber)
    :cover(chamber, false) => @covered.swap_remove(chamber)
    :potty(room) => @potty = room
    :sign(:bed, chamber) => @signs.bed = chamber
    :sign(:pantry, chamber) => @signs.pantry = chamber
    :sign(:toilet, chamber) => @signs.toilet = chamber
    :scoop(chamber) => @traces.droppings.retain((each, _) => each != chamber)
    :sweep(_, _) => {}
    :scrub(chamber) => {
      if @traces.scents.any((role, room) => room == chamber and role != :toilet) {
        @is_upset = true
      }

      @traces.scents.retain((_, room) => room != chamber)
      @apply(:scoop(chamber))
    }
  }
}

test "a change does what it says to the plan, the signs and her traces, and no more" (
  hamster: Hamster,
  days: List<List<Change>>,
) {
  var home = Home(hamster)
  for changes in days {
    home.lights_out()
    var model = fittings(home)
    for change in changes {
      home.apply(change) catch _ { continue }
      model.apply(change)
      expect fittings(home) == model
    }
  }
}
