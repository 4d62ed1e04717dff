import random
import ./helpers { peg, piles }
import ./parts { Bore }
import ./plan { Plan }
import ./sketch
import ./stories
import ./tastes { Hamster }
import ./trail { Act }
import ./weather { Weekday }

fn first_evening(home: Plan, hamster: Hamster = :biscuit) -> Evening {
  var seeds = Stock(), bedding = Stock()
  seeds.top_up(12)
  bedding.top_up(6)
  Evening { outlook: Outlook { hamster, plan: home }, seeds, bedding }
}

fn places_of(night: Night, act: Act) -> List<Text> {
  night.trail.beats.filter(beat => beat.act == act).map(beat => beat.at.name())
}

test "through wide tubes, everything gets to where she wants it" {
  night = Night(first_evening(sketch.read("S=C=H=B")))
  expect night.choice == Choice { bed: :carton, pantry: :hut, toilet: :sand }

  // Of twelve seeds she eats three at the dish, and four of the nine that she hoards.
  dawn = night.trail.now()
  expect piles(dawn.seeds) == ["C1 5"] and dawn.seeds.eaten == 7
  expect piles(dawn.bedding) == ["D1 6"]
  expect places_of(night, :relieve) == ["A1"] and places_of(night, :sleep) == ["D1"]
}

test "she leaves what won't fit at the mouth of a narrow tube" {
  night = Night(first_evening(sketch.read("C=+-H")))

  // Her loads are six tufts, six seeds and three seeds, and two of each get through.
  expect places_of(night, :stuck(peg("C1"))) == ["B1", "B1", "B1"]
  expect piles(night.trail.now().bedding) == ["B1 4", "C1 2"]
  expect piles(night.trail.now().seeds) == ["B1 5"]
}

test "a slimmer hamster gets more through the same tube" {
  night = Night(first_evening(sketch.read("C=+-H"), :pip))
  expect piles(night.trail.now().seeds) == ["B1 2", "C1 3"]
}

test "she goes the long way round rather than drop anything" {
  night = Night(first_evening(sketch.read("C-H\n# #\n+=+")))
  expect places_of(night, :detour) == ["A1", "A1", "A1"]
  expect piles(night.trail.now().seeds) == ["B1 5"] and piles(night.trail.now().bedding) == ["B1 6"]
}

test "Duchess stays in the cage after each load that she drops there" {
  night = Night(first_evening(sketch.read(stories.of(:duchess).sketch), :duchess))
  beats = night.trail.beats
  first_trip = beats.find_where(beat => beat.act is :pouch(_, _)) else panic("she fetched nothing")
  stuck = Act.stuck(peg("E2"))
  expect beats[first_trip].at == peg("E3")
  expect beats[first_trip..first_trip + 10].map(beat => beat.act) == [
    :pouch(:bedding, 6), stuck, :drop(:bedding, 6), :eat(3),
    :pouch(:seeds, 6), stuck, :drop(:seeds, 6),
    :pouch(:seeds, 3), stuck, :drop(:seeds, 3),
  ]
  expect beats[first_trip..].filter(beat => beat.act == :crawl).map(beat => beat.at.name())
    == ["F3", "F2", "F3", "F4", "E4", "E3", "E2", "D2", "D1"]
  expect piles(night.trail.now().seeds) == ["E3 9"] and piles(night.trail.now().bedding) == ["E3 6"]
}

test "when she changes rooms, she takes her nest and her hoard along" {
  var evening = first_evening(sketch.read("T=C=H=B\n  #\n  S=L"))
  evening.outlook.traces.scents[:bed] = :tower
  evening.outlook.traces.scents[:pantry] = :loft
  evening.bedding.move(6, :dish, :pile(peg("A1")))
  evening.seeds.move(8, :dish, :pile(peg("C2")))

  night = Night(evening)
  expect places_of(night, :wake) == ["A1"]
  expect piles(night.trail.now().bedding) == ["D1 6"] and piles(night.trail.now().seeds) == ["C1 5"]
}

// She moves her pantry from the loft to the hut, on a night when the dish has only her supper.
fn left_in_old_pantry(hoard: Size) -> Int {
  var evening = first_evening(sketch.read("T=C=H=B\n  #\n  S=L"))
  evening.outlook.traces.scents[:pantry] = :loft
  evening.seeds = Stock()
  evening.seeds.top_up(hoard + 3)
  evening.seeds.move(hoard, :dish, :pile(peg("C2")))
  Night(evening).trail.now().seeds.at(:pile(peg("C2")))
}

test left_in_old_pantry {
  13   => 0
  24   => 0
  25   => 0
  100  => 0
  1000 => 0
}

fn left_in_dish(dish: Size) -> Int {
  var evening = first_evening(sketch.read("S=C=H=B"))
  evening.seeds.top_up(dish)
  Night(evening).trail.now().seeds.dish
}

// She eats three, and then makes up to four trips.
test left_in_dish {
  16  => 0
  27  => 0
  28  => 1
  100 => 73
}

test "she's lifted into the cage if her bed is cut off, and its bedding stays there" {
  var evening = first_evening(sketch.read("C . H"))
  evening.outlook.traces.scents[:bed] = :hut
  evening.bedding.move(4, :dish, :pile(peg("C1")))

  night = Night(evening)
  expect places_of(night, :wake) == ["A1"] and piles(night.trail.now().bedding) == ["A1 2", "C1 4"]
}

test "in any home, she uses the rooms that she chose, and ends with empty cheeks" (
  seed: u32,
  hamster: Hamster,
  traces: Traces,
) {
  var evening = first_evening(helpers.tangle(seed), hamster)
  evening.outlook.traces = traces
  night = Night(evening)
  chambers = evening.outlook.plan.chambers
  expect places_of(night, :sleep) == [chambers[night.choice.bed].name()]
  expect places_of(night, :relieve) == [chambers[night.choice.toilet].name()]
  expect places_of(night, :sniff).size == survey.reachable(evening.outlook.plan).size
  expect night.trail.now().load() == 0

  has_wheel = survey.reachable(evening.outlook.plan).has(:wheel)
  expect places_of(night, :run) == if has_wheel { [chambers[:wheel].name()] } else { [] }

  for beat in night.trail.beats {
    if beat.act is :stash(:seeds, _) { expect beat.at == chambers[night.choice.pantry] }
    if beat.act is :stash(:bedding, _) { expect beat.at == chambers[night.choice.bed] }
    if beat.act is :drop(_, _) { expect beat.load() == hamster.narrow_load }
  }
}

// A dish, an old hoard or an old nest, from empty to more than four trips' worth.
type Heap = Int where 0 <= it <= 40
data Heaps { dish: Heap, hoard: Heap, rack: Heap, nest: Heap }

// An evening with a hoard and a nest in rooms that smell of her, picked at random from the plan.
fn later_evening(home: Plan, hamster: Hamster, seed: u32, heaps: Heaps) -> Evening {
  var dice = random.new(seed), traces = Traces {}, seeds = Stock(), bedding = Stock()
  rooms = home.chambers.keys()
  for role in Role.all { traces.scents[role] = rooms[dice.below(rooms.size)] }
  seeds.top_up(heaps.dish + heaps.hoard)
  seeds.move(heaps.hoard, :dish, :pile(home.chambers[traces.scents[:pantry]]))
  bedding.top_up(heaps.rack + heaps.nest)
  bedding.move(heaps.nest, :dish, :pile(home.chambers[traces.scents[:bed]]))
  Evening { outlook: Outlook { hamster, plan: home, traces }, seeds, bedding }
}

fn tubes_between(home: Plan, a: Peg, b: Peg, needed: Bore = :narrow) -> Int? {
  helpers.count_by_rounds(home, a, b, needed)
}

test "through wide tubes, the morning's piles are as plain sums say" (
  seed: u32,
  hamster: Hamster,
  heaps: Heaps,
) {
  var home = helpers.tangle(seed)
  for gap in home.tubes.keys() { home.lay_tube(gap, :wide) }
  evening = later_evening(home, hamster, seed, heaps)
  night = Night(evening)
  dawn = night.trail.now()

  old_pantry = home.chambers[evening.outlook.traces.scents[:pantry]]
  pantry = home.chambers[night.choice.pantry]
  can_reach_hoard = tubes_between(home, home.cage(), old_pantry) is not none
  hoarded = if can_reach_hoard { heaps.hoard } else { 0 }
  at_dish = min(heaps.dish, 3)
  fetched = min(heaps.dish - at_dish, 24)
  in_pantry = min(hoarded + fetched, 4)
  expect dawn.seeds.dish == heaps.dish - at_dish - fetched
  expect dawn.seeds.at(:pile(pantry)) == hoarded + fetched - in_pantry
  expect dawn.seeds.eaten == at_dish + in_pantry
  if old_pantry != pantry {
    expect dawn.seeds.at(:pile(old_pantry)) == heaps.hoard - hoarded
  }

  old_bed = home.chambers[evening.outlook.traces.scents[:bed]]
  bed = home.chambers[night.choice.bed]
  can_reach_nest = tubes_between(home, home.cage(), old_bed) is not none
  kept = if can_reach_nest { heaps.nest } else { 0 }
  from_rack = min(max(6 - kept, 0), heaps.rack)
  expect (dawn.bedding.at(:pile(bed)), dawn.bedding.dish)
    == (kept + from_rack, heaps.rack - from_rack)
  if old_bed != bed { expect dawn.bedding.at(:pile(old_bed)) == heaps.nest - kept }
  expect night.trail.beats[0].at == if can_reach_nest { old_bed } else { home.cage() }
}

// What lay at her old place each time that she set out from it, and then once she had finished.
fn sizes_by_trip(night: Night, cargo: Cargo, old_place: Peg) -> List<Int> {
  beats = night.trail.beats
  var sizes = List<Int>()
  for i, beat in beats {
    if beat.act is not (:pouch(_, _) | :eat(_)) { continue }
    (before, after) = (beats[i - 1].stock(cargo), beat.stock(cargo))
    size = before.at(:pile(old_place))
    if after.at(:pile(old_place)) < size {
      expect beat.act == :pouch(cargo, min(size, 6))
      sizes.push(size)
    } else if not sizes.is_empty() {
      sizes.push(size)
      break
    }
  }

  sizes
}

test "in any home, she goes back to an old place until it's empty, or a trip leaves it no smaller" (
  seed: u32,
  hamster: Hamster,
  heaps: Heaps,
) {
  home = helpers.tangle(seed)
  night = Night(later_evening(home, hamster, seed, heaps))
  for (role, cargo, heap) in [
    (Role.bed, Cargo.bedding, heaps.nest),
    (Role.pantry, Cargo.seeds, heaps.hoard),
  ] {
    old_place = home.chambers[night.evening.outlook.traces.scents[role]]
    new_place = home.chambers[night.choice.of(role)]
    if old_place == new_place { continue }
    sizes = sizes_by_trip(night, cargo, old_place)
    if heap == 0 or tubes_between(home, home.cage(), old_place) is none {
      expect sizes.is_empty()
      continue
    }

    expect sizes.first() == heap
    for trip in 1..sizes.size {
      expect (0 < sizes[trip] < sizes[trip - 1]) == (trip < sizes.size - 1)
    }

    if tubes_between(home, old_place, new_place, needed: :wide) is not none {
      dawn = night.trail.now().stock(cargo)
      expect dawn.at(:pile(old_place)) == 0
      expect dawn.at(:pile(new_place)) >= heap - (if cargo == :seeds { 4 } else { 0 })
    }
  }
}

type Errand = old_nest | hay | old_hoard | supper | dish | snack

test "in any home, her errands keep their order, with one trip to the rack and four to the dish" (
  seed: u32,
  hamster: Hamster,
  heaps: Heaps,
) {
  beats = Night(later_evening(helpers.tangle(seed), hamster, seed, heaps)).trail.beats
  var errands = List<Errand>()
  for i, beat in beats {
    if beat.act is :eat(_) {
      errands.push(if errands.has(:supper) { :snack } else { :supper })
    }

    :pouch(cargo, _) = beat.act else continue
    errands.push(match (cargo, beat.stock(cargo).dish < beats[i - 1].stock(cargo).dish) {
      (:bedding, false) => :old_nest
      (:bedding, true) => :hay
      (:seeds, false) => :old_hoard
      (:seeds, true) => :dish
    })
  }

  expect errands == errands.sorted_by(errand => Int(errand))
  expect errands.count(errand => errand == :hay) <= 1
  expect errands.count(errand => errand == :dish) == min(max(heaps.dish - 3, 0).ceil_div(6), 4)
}

test "on a later night in any home, she sticks, goes round and drops only when she must" (
  seed: u32,
  hamster: Hamster,
  heaps: Heaps,
) {
  home = helpers.tangle(seed)
  night = Night(later_evening(home, hamster, seed, heaps))
  beats = night.trail.beats
  expect night.trail.now().load() == 0

  // Where she's taking what she last picked up.
  var goal = home.cage()
  for i, beat in beats {
    expect beat.load() <= 6
    match beat.act {
      :pouch(:seeds, _) => goal = home.chambers[night.choice.pantry]
      :pouch(:bedding, _) => goal = home.chambers[night.choice.bed]
      :stash(_, _) => expect beat.at == goal
      :stuck(next) => {
        expect home.tube_between(beat.at, next) == :narrow and beat.load() > hamster.narrow_load
        has_way_round = tubes_between(home, beat.at, goal, needed: :wide) is not none
        expect if has_way_round {
          beats[i + 1].act == :detour
        } else {
          beats[i + 1].act is :drop(_, _)
        }
      }
      :drop(_, _) => expect beats[i - 1].act is :stuck(_) and beat.load() == hamster.narrow_load
      else => {}
    }
  }
}

test "between one act and the next, she crawls by a shortest way" (
  seed: u32,
  hamster: Hamster,
  heaps: Heaps,
) {
  home = helpers.tangle(seed)
  night = Night(later_evening(home, hamster, seed, heaps))
  beats = night.trail.beats
  var last = 0
  for i, beat in beats {
    if beat.act == :crawl { continue }
    from = beats[last]
    needed: Bore = if from.act == :detour { :wide } else { :narrow }
    expect tubes_between(home, from.at, beat.at, needed: needed) == max(i - last - 1, 0)
    last = i
  }
}

// A calm night of a week, with these seeds in the dish and lying about.
fn lean_evening(drawing: Str, dish: Size, lying: [(Str, Size)]) -> Evening {
  var evening = first_evening(sketch.read(drawing))
  evening.outlook.weekday = :wednesday
  evening.seeds = Stock()
  evening.seeds.top_up(dish + lying.sum(pile => pile.1))
  for (name, count) in lying { evening.seeds.move(count, :dish, :pile(peg(name))) }
  evening
}

// Where she ate and how many, such as "B1 3".
fn meals(night: Night) -> List<Text> {
  night.trail.beats.filter_map(beat => {
    :eat(count) = beat.act else return none
    "{beat.at.name()} {count}"
  })
}

fn meals_with_hoard(dish: Size, hoard: Size) -> (Text, Int?) {
  night = Night(lean_evening("S=C=H=B", dish, [("C1", hoard)]))
  (meals(night).join(", "), night.shortfall())
}

test meals_with_hoard {
  12, 0 => ("B1 3, C1 4", some(0))
  2, 20 => ("B1 2, C1 5", some(0))
  0, 20 => ("B1 0, C1 7", some(0))
  5, 1  => ("B1 3, C1 3", some(1))
  0, 0  => ("B1 0", some(7))
}

test "she goes on to the nearest pile by tubes, and a tie goes to the upper row, then the left" {
  // She sets out from the cage at B2. C1 looks near, but it's three tubes away, and F4 is cut off.
  drawing = ". + +\n  | |\n+-C-+\n  |\n. +"
  for (lying, eaten) in [
    ("B3 C2 A2 B1", "B2 0, B1 1, A2 1, C2 1, B3 1"),
    ("C1 B3 F4", "B2 0, B3 1, C1 1"),
    ("B3 C2 C1", "B2 0, C2 1, C1 1, B3 1"),
  ] {
    night = Night(lean_evening(drawing, 0, lying.words().list().map(name => (name, 1))))
    expect meals(night).join(", ") == eaten
  }
}

test "outside a week she has no more than her snack, and leaves other piles alone" {
  var evening = lean_evening("S=C=H=B", 1, [("C1", 5), ("A1", 9)])
  evening.outlook.weekday = none
  expect meals(Night(evening)) == ["B1 1", "C1 4"] and Night(evening).shortfall() is none
}

type Few = Int where 0 <= it <= 4

test "in any home in a week, she eats her hoard and then the nearest piles, until she's fed" (
  seed: u32,
  hamster: Hamster,
  weekday: Weekday,
  dish: Heap,
  hoard: Few,
  lying: List<(Peg, Few)>,
) {
  home = helpers.tangle(seed)
  var evening = later_evening(home, hamster, seed, Heaps { dish, hoard, rack: 6, nest: 0 })
  evening.outlook.weekday = weekday
  for (at, count) in lying {
    evening.seeds.top_up(dish + count)
    evening.seeds.move(count, :dish, :pile(at))
  }

  night = Night(evening)
  in_reach = grid.pegs.filter(each => tubes_between(home, home.cage(), each) is not none)
  to_hand = dish + in_reach.sum(each => evening.seeds.at(:pile(each)))
  expect night.trail.now().seeds.eaten == min(to_hand, 7)
  expect night.shortfall() == 7 - min(to_hand, 7)

  // After supper, each meal is at the best pile from where she last did anything.
  pantry = home.chambers[night.choice.pantry]
  acts = night.trail.beats.filter(beat => beat.act != :crawl)
  supper_at = acts.find_where(beat => beat.act is :eat(_)) else panic("she didn't go to the dish")
  expect acts[supper_at].act == :eat(min(dish, 3))
  for i in supper_at + 1..acts.size {
    :eat(count) = acts[i].act else continue
    before = acts[i - 1]
    best = in_reach
      .filter(each => before.seeds.at(:pile(each)) > 0)
      .sorted_by(each => (each != pantry, tubes_between(home, before.at, each) else 0))[0]
    expect acts[i].at == best and count == min(7 - before.seeds.eaten, before.seeds.at(:pile(best)))
  }
}
