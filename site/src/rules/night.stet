// What the hamster does with a night. Nothing here is left to chance, so the same evening always
// gives the same night.
import json { Json }
import ./choice { Choice, Outlook, Traces }
import ./grid { Peg }
import ./night_spec {
  drops_only_if_she_must, has_delivered, has_eaten_all_she_can, has_moved, has_moved_hoard,
  has_moved_house, has_moved_nest, has_no_pile_in_reach, has_not_dined, has_snacked, is_errand,
  is_fed_or_out_of_piles, scented,
}
import ./parts { Chamber }
import ./plan { Plan }
import ./routes { are_joined, is_joined_to_cage }
import ./stock { Place, Stock }
import ./survey
import ./tastes { Role }
import ./trail { Beat, Cargo, Trail, is_all_untouched }

pub const cheekful = 6
pub const full_nest = 6

// The seeds that she needs on each night of a week.
pub const ration = 7

const supper = 3
const midnight_snack = 4
const most_droppings = 9

// She tires of carrying seeds from the dish after this many trips.
const most_trips = 4

// Her load counts seeds and tufts together, so a saved evening with too many for that can't be
// read.
pub data Evening is Json { outlook: Outlook, seeds: Stock, bedding: Stock }
  where seeds.served <= Int.max_value() - bedding.served

pub type Night {
  pub readonly evening: Evening,
  pub readonly choice: Choice,
  pub readonly trail: Trail,
}
  claim @choice == @evening.outlook.choose()
  // The trail is that evening's: the same hamster, in the same plan, with everything where it lay.
  claim @trail.hamster == @evening.outlook.hamster
  claim identical(@trail.plan, @evening.outlook.plan)
  claim identical(@trail.beats[0].seeds, @evening.seeds)
  claim identical(@trail.beats[0].bedding, @evening.bedding)
  claim @trail.beats[0].at == waking_place(@evening.outlook)
  claim @trail.now().act == :sleep
  claim @evening.outlook.plan.chambers.has(@choice.pantry)
  claim @trail.bed == @evening.outlook.plan.chambers.get(@choice.bed)
  claim @trail.toilet == @evening.outlook.plan.chambers.get(@choice.toilet)
  // If any route leads from the cage to another chamber, tonight's bed isn't tonight's toilet.
  claim every route: List<Peg> {
    if choice.leads_to_another_room(@evening.outlook.plan, route) { @trail.bed != @trail.toilet }
  }

pub fn Night.new(take evening: Evening) -> Night {
  // A night always plays to its end.
  claim never panics
  claim terminates

  claim identical(result.evening, evening)
  claim result.trail.now().seeds.served == evening.seeds.served

  // Only in a save that was edited by hand does she wake with something in her cheeks.
  claim if result.trail.beats[0].load() == 0 {
    result.trail.now().load() == 0 and has_moved_house(result)
  }

  // In a week, she never goes short while there's a seed that she can reach.
  claim if result.trail.beats[0].load() == 0 and evening.outlook.weekday is not none {
    has_eaten_all_she_can(result)
  }

  chosen = evening.outlook.choose()
  var steps = wake(evening, chosen)
  explore(edit steps)
  spec dusk = steps.beats[0]
  spec is_unladen = dusk.load() == 0
  prove if is_unladen { is_all_untouched(dusk, steps.now()) }

  make_bed(edit steps, chosen.bed, former_place(evening.outlook, :bed))
  spec nested = steps.now()
  prove if is_unladen {
    nested.load() == 0 and identical(nested.seeds, evening.seeds)
  }

  prove if is_unladen { has_moved_nest(evening, chosen, nested) }

  fill_pantry(edit steps, chosen.pantry, former_place(evening.outlook, :pantry))
  spec stocked = steps.now()
  prove if is_unladen { is_errand(nested, stocked, :seeds) }
  prove if is_unladen { has_moved_hoard(evening, chosen, stocked, 0) }

  is_in_week = evening.outlook.weekday is not none
  wind_down(edit steps, chosen.pantry, is_in_week)
  spec dawn = steps.now()
  spec hoard = evening.outlook.plan.chambers[chosen.pantry]
  prove if is_unladen { is_errand(nested, dawn, :seeds) }
  prove if is_unladen { has_snacked(stocked.seeds, dawn.seeds, hoard, is_in_week) }
  prove if is_unladen {
    has_moved_hoard(evening, chosen, dawn, if is_in_week { 7 } else { 4 })
  } by {
    night_spec.hoard_outlasts_snack(evening, chosen, stocked, dawn, is_in_week)
  }

  prove if is_unladen {
    dawn.seeds.cheeks == 0 and dawn.seeds.dish <= max(dusk.seeds.dish - 7, 0)
  }

  prove if is_unladen and has_no_pile_in_reach(steps.plan, dawn.seeds) {
    dawn.seeds.dish == 0 or dawn.seeds.eaten - dusk.seeds.eaten >= ration
  } by {
    night_spec.is_fed_or_out_of_seeds(steps)
  }

  Night { evening, choice: chosen, trail: steps }
}

// How many seeds she went short. It's none outside a week, where she doesn't go hungry.
pub fn Night.shortfall(self) -> Int? {
  spec eaten = @trail.now().seeds.eaten - @evening.seeds.eaten
  claim if @evening.outlook.weekday is none { result is none } else { result == max(7 - eaten, 0) }

  if @evening.outlook.weekday is none { none } else { hunger(@trail) }
}

pub fn Night.went_short(self) -> Bool { (@shortfall() else 0) > 0 }

fn hunger(steps: Trail) -> Size {
  claim never panics
  claim result == max(ration - (steps.now().seeds.eaten - steps.beats[0].seeds.eaten), 0)
  claim result <= ration

  eaten = steps.now().seeds.eaten - steps.beats[0].seeds.eaten
  if eaten < ration { ration - eaten } else { 0 }
}

pub fn Night.traces_at_dawn(self) -> Traces {
  // Her paw marks show the rooms that she chose, and there are new droppings only in her toilet.
  claim every role: Role { result.scents.get(role) == @choice.of(role) }
  claim every room: Chamber {
    before = @evening.outlook.traces.droppings.get(room)
    after = result.droppings.get(room)
    if room == @choice.toilet { (after else 0) > 0 } else { after == before }
  }

  var traces = @evening.outlook.traces
  for role in Role.all { traces.scents[role] = @choice.of(role) }
  edit droppings = traces.droppings.get_or_insert(@choice.toilet, 0)
  if droppings < most_droppings { droppings += 1 }
  traces
}

spec fn can_reach(home: Plan, chamber: Chamber) -> Bool {
  home.chambers.get(chamber) is some(peg) and is_joined_to_cage(home, peg)
}

spec fn waking_place(outlook: Outlook) -> Peg {
  lay_at = choice.resting_place(outlook.plan, outlook.traces)
  if is_joined_to_cage(outlook.plan, lay_at) { lay_at } else { outlook.plan.cage() }
}

// Where she last had the room for a role, if it still smells of her and she can get there.
fn former_place(outlook: Outlook, role: Role) -> Peg? {
  claim if result is some(peg) { is_joined_to_cage(outlook.plan, peg) }
  claim if scented(outlook, role) is some(peg) and is_joined_to_cage(outlook.plan, peg) {
    result == peg
  }

  chamber = try outlook.traces.scents.get(role)
  if survey.reachable(outlook.plan).has(chamber) { outlook.plan.chambers[chamber] } else { none }
}

// If her bed has been cut off from the dish, she's lifted back into the cage.
fn wake(evening: Evening, chosen: Choice) -> Trail {
  proved require can_reach(evening.outlook.plan, chosen.bed)
  proved require can_reach(evening.outlook.plan, chosen.toilet)
  claim identical(result.now().seeds, evening.seeds)
    and identical(result.now().bedding, evening.bedding)

  outlook = evening.outlook
  (lay_at, cage) = (choice.resting_place(outlook.plan, outlook.traces), outlook.plan.cage())
  at = if routes.shortest(outlook.plan, lay_at, cage) is none { cage } else { lay_at }
  first = Beat { at, act: :wake, seeds: evening.seeds, bedding: evening.bedding }
  (bed, toilet) = (outlook.plan.chambers[chosen.bed], outlook.plan.chambers[chosen.toilet])
  Trail(outlook.hamster, outlook.plan, bed, toilet, first)
}

// She sniffs every room, always going on to the nearest that's left.
fn explore(edit steps: Trail) {
  claim never panics
  claim terminates
  claim if old steps.now().load() == 0 { is_all_untouched(old steps.now(), steps.now()) }

  var left = survey.reachable(steps.plan).map(chamber => steps.plan.chambers[chamber])
  loop {
    invariant every peg in left { is_joined_to_cage(steps.plan, peg) }
    invariant if old steps.now().load() == 0 { is_all_untouched(old steps.now(), steps.now()) }
    decreases left.size

    from_here = routes.distances(steps.plan, steps.now().at)
    nearest = left.min_by(peg => from_here[peg]) else return
    spec before = steps.now()
    prove if old steps.now().load() == 0 { before.seeds.cheeks == 0 and before.bedding.cheeks == 0 }
    walk(edit steps, nearest)
    prove if old steps.now().load() == 0 { is_all_untouched(before, steps.now()) }
    steps.note(:sniff)
    left.retain(peg => peg != nearest)
  }
}

// She moves her old nest, and then makes one trip to the hay rack for what's still missing.
fn make_bed(edit steps: Trail, bed: Chamber, old_nest: Peg?) {
  proved require can_reach(steps.plan, bed)
  proved require if old_nest is some(peg) { is_joined_to_cage(steps.plan, peg) }
  claim never panics
  claim is_errand(old steps.now(), steps.now(), :bedding)
  claim if old steps.now().load() == 0 {
    has_moved(
      steps.plan,
      old steps.now().bedding,
      steps.now().bedding,
      old_nest,
      steps.plan.chambers[bed],
      0,
    )
  }

  nest = steps.plan.chambers[bed]
  if old_nest is some(peg) and peg != nest { move_house(edit steps, :bedding, peg, nest) }
  carry(edit steps, :bedding, full_nest - steps.now().bedding.at(:pile(nest)), :dish, nest)
}

fn fill_pantry(edit steps: Trail, pantry: Chamber, old_hoard: Peg?) {
  proved require can_reach(steps.plan, pantry)
  proved require if old_hoard is some(peg) { is_joined_to_cage(steps.plan, peg) }
  claim never panics
  claim is_errand(old steps.now(), steps.now(), :seeds)
  claim if old steps.now().load() == 0 {
    has_moved(
      steps.plan,
      old steps.now().seeds,
      steps.now().seeds,
      old_hoard,
      steps.plan.chambers[pantry],
      0,
    )
  }

  claim steps.now().seeds.dish <= max(old steps.now().seeds.dish - most_trips * cheekful, 0)

  hoard = steps.plan.chambers[pantry]
  if old_hoard is some(peg) and peg != hoard { move_house(edit steps, :seeds, peg, hoard) }
  walk(edit steps, steps.plan.cage())
  prove is_errand(old steps.now(), steps.now(), :seeds)
  steps.eat(supper, :dish)
  prove if old steps.now().load() == 0 { steps.now().bedding.cheeks == 0 }
  for trips in 0..most_trips {
    invariant steps.now().seeds.dish <= max(old steps.now().seeds.dish - trips * cheekful, 0)
    invariant is_errand(old steps.now(), steps.now(), :seeds)
    invariant if old steps.now().load() == 0 {
      has_moved(steps.plan, old steps.now().seeds, steps.now().seeds, old_hoard, hoard, 0)
    }

    carry(edit steps, :seeds, cheekful, :dish, hoard)
  }
}

fn wind_down(edit steps: Trail, pantry: Chamber, is_in_week: Bool) {
  proved require can_reach(steps.plan, pantry)
  claim never panics
  claim steps.now().act == :sleep
  claim is_errand(old steps.now(), steps.now(), :seeds)
  claim if old steps.now().load() == 0 {
    has_snacked(old steps.now().seeds, steps.now().seeds, steps.plan.chambers[pantry], is_in_week)
  }

  claim if old steps.now().load() == 0 and is_in_week { is_fed_or_out_of_piles(steps) }

  if survey.reachable(steps.plan).has(:wheel) {
    visit(edit steps, :wheel)
    steps.note(:run)
  }

  prove if old steps.now().load() == 0 { is_all_untouched(old steps.now(), steps.now()) }
  snack(edit steps, steps.plan.chambers[pantry], is_in_week)
  spec fed = steps.now()
  prove is_errand(old steps.now(), fed, :seeds)
  walk(edit steps, steps.toilet)
  steps.note(:relieve)
  prove if fed.load() == 0 { is_all_untouched(fed, steps.now()) }
  walk(edit steps, steps.bed)
  steps.note(:sleep)
  prove if fed.load() == 0 { is_all_untouched(fed, steps.now()) }
}

// In a week, she goes on from pile to pile until she's fed, or there's none that she can reach.
fn snack(edit steps: Trail, hoard: Peg, is_in_week: Bool) {
  proved require is_joined_to_cage(steps.plan, hoard)
  claim never panics
  claim terminates
  spec start = old steps.now()
  claim is_errand(start, steps.now(), :seeds)
  claim if start.load() == 0 {
    has_snacked(start.seeds, steps.now().seeds, hoard, is_in_week)
  }

  claim if is_in_week { is_fed_or_out_of_piles(steps) }

  if not is_in_week { return eat_at(edit steps, hoard, midnight_snack) }
  eat_at(edit steps, hoard, hunger(steps))
  while hunger(steps) > 0 {
    invariant is_errand(start, steps.now(), :seeds)
    invariant steps.now().seeds.dish == start.seeds.dish
    invariant if start.load() == 0 {
      every peg: Peg {
        eaten = start.seeds.at(:pile(peg)) - steps.now().seeds.at(:pile(peg))
        0 <= eaten <= ration - hunger(steps)
      }
    }

    decreases hunger(steps)

    peg = nearest_pile(steps) else return
    eat_at(edit steps, peg, hunger(steps))
  }
}

// She goes to a pile and eats from it, unless there's nothing there.
fn eat_at(edit steps: Trail, peg: Peg, wanted: Size) {
  proved require is_joined_to_cage(steps.plan, peg)
  claim never panics
  spec start = old steps.now()
  spec count = min(wanted, start.seeds.at(:pile(peg)))
  claim is_errand(start, steps.now(), :seeds)
  claim steps.now().seeds.eaten >= start.seeds.eaten + count
  claim steps.now().seeds.dish == start.seeds.dish
  claim if start.load() == 0 {
    every other: Peg {
      steps.now().seeds.at(:pile(other))
        == start.seeds.at(:pile(other)) - if other == peg { count } else { 0 }
    }
  }

  if steps.now().seeds.at(:pile(peg)) == 0 { return }
  walk(edit steps, peg)
  prove if start.load() == 0 { is_all_untouched(start, steps.now()) }
  prove steps.now().seeds.at(:pile(peg)) == start.seeds.at(:pile(peg))
  prove steps.now().seeds.cheeks >= 0
  steps.eat(wanted, :pile(peg))
  prove steps.now().seeds.cheeks == 0
  prove if start.load() == 0 { steps.now().bedding.cheeks == 0 }
}

// A tie goes to the upper row, and then the left.
fn nearest_pile(steps: Trail) -> Peg? {
  claim never panics
  claim if result is some(peg) {
    is_joined_to_cage(steps.plan, peg) and steps.now().seeds.at(:pile(peg)) > 0
  } else {
    has_no_pile_in_reach(steps.plan, steps.now().seeds)
  }

  from_here = routes.distances(steps.plan, steps.now().at)
  in_reach = steps.now().seeds.piles.keys().filter(peg => from_here.has(peg))
  in_reach.min_by(peg => (from_here[peg], peg.row, peg.column))
}

// She makes trips until the old place is empty, or a trip leaves it no smaller. What she drops
// there is still there to fetch.
fn move_house(edit steps: Trail, cargo: Cargo, from: Peg, goal: Peg) {
  proved require is_joined_to_cage(steps.plan, from) and is_joined_to_cage(steps.plan, goal)
  claim never panics
  claim terminates
  spec start = old steps.now()
  claim is_errand(start, steps.now(), cargo) and steps.now().seeds.dish == start.seeds.dish
  claim if start.load() == 0 {
    has_moved(steps.plan, start.stock(cargo), steps.now().stock(cargo), from, goal, 0)
  }

  loop {
    invariant is_errand(start, steps.now(), cargo) and steps.now().seeds.dish == start.seeds.dish
    invariant if start.load() == 0 and from != goal and are_joined(steps.plan, from, goal, :wide) {
      (was, now) = (start.stock(cargo), steps.now().stock(cargo))
      now.at(:pile(from)) + now.at(:pile(goal)) == was.at(:pile(from)) + was.at(:pile(goal))
    }

    decreases steps.now().stock(cargo).at(:pile(from))

    before = steps.now().stock(cargo).at(:pile(from))
    carry(edit steps, cargo, cheekful, :pile(from), goal)
    if steps.now().stock(cargo).at(:pile(from)) >= before { return }
  }
}

// Makes one trip, unless there's nothing to fetch.
fn carry(edit steps: Trail, cargo: Cargo, wanted: Int, from: Place, goal: Peg) {
  proved require from == :dish or (from is :pile(peg) and is_joined_to_cage(steps.plan, peg))
  proved require is_joined_to_cage(steps.plan, goal)
  claim never panics
  claim is_errand(old steps.now(), steps.now(), cargo)
  spec fetched = if cargo == :seeds and from == :dish { max(wanted, 0) } else { 0 }
  claim steps.now().seeds.dish == max(old steps.now().seeds.dish - fetched, 0)

  claim if old steps.now().load() == 0 and from != :pile(goal) {
    has_delivered(
      steps.plan,
      old steps.now().stock(cargo),
      steps.now().stock(cargo),
      wanted,
      from,
      goal,
    )
  }

  if wanted <= 0 or steps.now().stock(cargo).at(from) == 0 { return }
  walk(edit steps, if from is :pile(peg) { peg } else { steps.plan.cage() })
  prove if old steps.now().load() == 0 { is_all_untouched(old steps.now(), steps.now()) }
  steps.pouch(cargo, wanted, from)
  spec loaded = steps.now()
  walk(edit steps, goal, is_delivery: true)
  spec other: Cargo = if cargo == :seeds { :bedding } else { :seeds }
  prove if old steps.now().load() == 0 { loaded.stock(other).cheeks == 0 }
  prove steps.now().seeds.cheeks >= 0 and steps.now().bedding.cheeks >= 0
  prove steps.now().stock(cargo).at(:pile(goal)) == loaded.stock(cargo).at(:pile(goal))
  if steps.now().stock(cargo).cheeks > 0 { steps.stash(cargo) }
}

fn visit(edit steps: Trail, chamber: Chamber) {
  proved require can_reach(steps.plan, chamber)
  claim steps.now().at == steps.plan.chambers.get(chamber)
  claim if old steps.now().load() == 0 { is_all_untouched(old steps.now(), steps.now()) }

  walk(edit steps, steps.plan.chambers[chamber])
}

// She always tries the shortest way. If her cheeks stick, she goes round by wide tubes, and if
// there's no way round, she drops just enough to squeeze through. A delivery ends there if that was
// her whole load.
fn walk(edit steps: Trail, goal: Peg, is_delivery: Bool = false) {
  proved require is_joined_to_cage(steps.plan, goal)
  claim never panics
  claim steps.now().at == goal or (is_delivery and steps.now().load() == 0)
  claim drops_only_if_she_must(steps.plan, old steps.now(), steps.now(), goal)
  claim has_not_dined(old steps.now(), steps.now())

  route = routes.shortest(steps.plan, steps.now().at, goal)
    else panic("she only wants what she can reach")
  spec start = steps.now().at
  for i, next in route {
    invariant steps.now().at == if i == 0 { start } else { route[i - 1] }
    invariant has_not_dined(old steps.now(), steps.now())
    invariant drops_only_if_she_must(steps.plan, old steps.now(), steps.now(), goal)
    invariant if old steps.now().load() > steps.hamster.narrow_load
        and are_joined(steps.plan, start, goal, :wide) {
      are_joined(steps.plan, steps.now().at, goal, :wide)
    }

    prove routes.is_open(steps.plan, steps.now().at, next, :narrow)
    if steps.crawl(next) { continue }
    steps.note(:stuck(next))
    if routes.shortest(steps.plan, steps.now().at, goal, needed: :wide) is some(way_round) {
      steps.note(:detour)
      go_round(edit steps, way_round)
      return
    }

    lighten(edit steps)
    if is_delivery and steps.now().load() == 0 { return }
    squeeze_through(edit steps, next)
  }
}

fn go_round(edit steps: Trail, route: [Peg]) {
  proved require routes.is_open_all_along(steps.plan, steps.now().at, route, :wide)
  claim never panics
  claim steps.now().at == (route.last() else old steps.now().at)
  claim is_all_untouched(old steps.now(), steps.now())

  for i, peg in route {
    invariant is_all_untouched(old steps.now(), steps.now())
    invariant steps.now().at == if i == 0 { old steps.now().at } else { route[i - 1] }

    squeeze_through(edit steps, peg)
  }
}

fn lighten(edit steps: Trail) {
  claim never panics
  claim steps.now().at == old steps.now().at and has_not_dined(old steps.now(), steps.now())

  // She drops just enough to fit.
  claim steps.now().load() == min(old steps.now().load(), steps.hamster.narrow_load)
  claim every cargo: Cargo {
    (was, now) = (old steps.now().stock(cargo), steps.now().stock(cargo))
    (was.cheeks > 0 or identical(now, was)) and every peg: Peg {
      peg == steps.now().at or now.at(:pile(peg)) == was.at(:pile(peg))
    }
  }

  for cargo in Cargo.all {
    excess = steps.now().load() - steps.hamster.narrow_load
    if excess > 0 and steps.now().stock(cargo).cheeks > 0 { steps.drop(cargo, excess) }
  }
}

fn squeeze_through(edit steps: Trail, to: Peg) {
  if not steps.crawl(to) { panic("she has made sure that she fits") }
}
