import ./helpers { peg }
import ./plan { Plan }
import ./sketch
import ./tastes { Hamster }
import ./trail { Act }

fn first_evening(home: Plan, hamster: Hamster = :biscuit) -> Evening {
  var seeds = Stock(), bedding = Stock()
  seeds.top_up(12)
  bedding.top_up(6)
  Evening { outlook: Outlook { hamster, plan: home }, seeds, bedding }
}

fn places_of(night: Night, act: Act) -> List<Text> {
  night.trail.beats.filter(beat => beat.act == act).map(beat => beat.at.name())
}

fn piles(stock: Stock) -> List<Text> {
  stock.piles.map((where_at, count) => "{where_at.name()} {count}").sorted()
}

test "through wide tubes, everything gets to where she wants it" {
  night = Night(first_evening(sketch.read("S=C=H=B")))
  expect night.choice == Choice { bed: :carton, pantry: :hut, toilet: :sand }

  // Of twelve seeds she eats three at the dish, and four of the nine that she hoards.
  dawn = night.trail.now()
  expect piles(dawn.seeds) == ["C1 5"] and dawn.seeds.eaten == 7
  expect piles(dawn.bedding) == ["D1 6"]
  expect places_of(night, :relieve) == ["A1"] and places_of(night, :sleep) == ["D1"]
}

test "she leaves what won't fit at the mouth of a narrow tube" {
  night = Night(first_evening(sketch.read("C=+-H")))

  // Her loads are six tufts, six seeds and three seeds, and two of each get through.
  expect places_of(night, :stuck(peg("C1"))) == ["B1", "B1", "B1"]
  expect piles(night.trail.now().bedding) == ["B1 4", "C1 2"]
  expect piles(night.trail.now().seeds) == ["B1 5"]
}

test "a slimmer hamster gets more through the same tube" {
  night = Night(first_evening(sketch.read("C=+-H"), :pip))
  expect piles(night.trail.now().seeds) == ["B1 2", "C1 3"]
}

test "she goes the long way round rather than drop anything" {
  night = Night(first_evening(sketch.read("C-H\n# #\n+=+")))
  expect places_of(night, :detour) == ["A1", "A1", "A1"]
  expect piles(night.trail.now().seeds) == ["B1 5"] and piles(night.trail.now().bedding) == ["B1 6"]
}

test "when she changes rooms, she takes her nest and her hoard along" {
  var evening = first_evening(sketch.read("T=C=H=B\n  #\n  S=L"))
  evening.outlook.traces.scents[:bed] = :tower
  evening.outlook.traces.scents[:pantry] = :loft
  evening.bedding.move(6, :dish, :pile(peg("A1")))
  evening.seeds.move(8, :dish, :pile(peg("C2")))

  night = Night(evening)
  expect places_of(night, :wake) == ["A1"]
  expect piles(night.trail.now().bedding) == ["D1 6"] and piles(night.trail.now().seeds) == ["C1 5"]
}

test "she's lifted into the cage if her bed is cut off, and its bedding stays there" {
  var evening = first_evening(sketch.read("C . H"))
  evening.outlook.traces.scents[:bed] = :hut
  evening.bedding.move(4, :dish, :pile(peg("C1")))

  night = Night(evening)
  expect places_of(night, :wake) == ["A1"] and piles(night.trail.now().bedding) == ["A1 2", "C1 4"]
}

test "in any home, she uses the rooms that she chose, and ends with empty cheeks" (
  seed: u32,
  hamster: Hamster,
  traces: Traces,
) {
  var evening = first_evening(helpers.tangle(seed), hamster)
  evening.outlook.traces = traces
  night = Night(evening)
  chambers = evening.outlook.plan.chambers
  expect places_of(night, :sleep) == [chambers[night.choice.bed].name()]
  expect places_of(night, :relieve) == [chambers[night.choice.toilet].name()]
  expect places_of(night, :sniff).size == survey.reachable(evening.outlook.plan).size
  expect night.trail.now().load() == 0

  for beat in night.trail.beats {
    if beat.act is :stash(:seeds, _) { expect beat.at == chambers[night.choice.pantry] }
    if beat.act is :stash(:bedding, _) { expect beat.at == chambers[night.choice.bed] }
    if beat.act is :drop(_, _) { expect beat.load() == hamster.narrow_load }
  }
}
