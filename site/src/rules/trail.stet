// The record of a night, one beat at a time. The hamster can only do anything by adding a beat, and
// the page plays these same beats back, so the claims here cover all that she's seen to do.
import ./grid { Peg }
import ./plan { Plan }
import ./routes { is_joined_to_cage }
import ./stock { Place, Stock }
import ./tastes { Hamster }

pub type Cargo = seeds | bedding

pub type Act =
  | wake
  | crawl
  | sniff
  | pouch(Cargo, Int)
  | stuck(Peg)
  | detour
  | drop(Cargo, Int)
  | stash(Cargo, Int)
  | eat(Int)
  | run
  | relieve
  | sleep

// Where she is and where everything lies, just after an act.
pub data Beat { at: Peg, act: Act, seeds: Stock, bedding: Stock }

pub fn Beat.load(self) -> Int { @seeds.cheeks + @bedding.cheeks }

pub fn Beat.stock(self, cargo: Cargo) -> edit Stock {
  if cargo == :seeds { @seeds } else { @bedding }
}

pub type Trail {
  pub readonly hamster: Hamster,
  pub readonly plan: Plan,
  pub readonly bed: Peg,
  pub readonly toilet: Peg,
  pub readonly beats: List<Beat>,
}
  claim @beats.size > 0
  claim is_joined_to_cage(@plan, @beats[@beats.size - 1].at)
  claim is_joined_to_cage(@plan, @bed) and is_joined_to_cage(@plan, @toilet)
  // She only ever moves through a tube that she fits, with the load that she has.
  claim every i in 1..@beats.size { is_fair_move(@plan, @hamster, @beats[i - 1], @beats[i]) }
  // She's only ever stuck at a narrow tube, with more in her cheeks than fits through it.
  claim every beat in @beats {
    if beat.act is :stuck(next) { is_too_tight(@plan, @hamster, beat, next) }
  }
  // Things move only where she stands, so nothing gets past a tube except in her cheeks.
  claim every i in 1..@beats.size { is_within_reach(@plan, @beats[i - 1], @beats[i]) }
  // Each act does what it says and no more, so the diary and the picture can go by it.
  claim every i in 1..@beats.size { is_as_told(@beats[i - 1], @beats[i]) }
  // No seed or tuft appears or vanishes during the night.
  claim every beat in @beats { beat.seeds.served == @beats[0].seeds.served }
  claim every beat in @beats { beat.bedding.served == @beats[0].bedding.served }
  // So her load can always be counted.
  claim @beats[0].seeds.served + @beats[0].bedding.served <= Int.max_value()
  // Seeds that she can't reach stay where they lay.
  claim is_untouched_out_of_reach(@plan, @beats[0].seeds, @beats[@beats.size - 1].seeds)
  // What she has eaten stays eaten.
  claim @beats[@beats.size - 1].seeds.eaten >= @beats[0].seeds.eaten
  // She sleeps only in her bed, and relieves herself only in her toilet.
  claim every beat in @beats { is_in_its_place(beat.act, beat.at, @bed, @toilet) }
  // A night keeps its hamster, its plan, its rooms and its first beat.
  claim every method {
    identical(self, Trail { ..old self, beats: @beats }) and identical(@beats[0], old @beats[0])
  }

fn is_in_its_place(act: Act, at: Peg, bed: Peg, toilet: Peg) -> Bool {
  (act != :sleep or at == bed) and (act != :relieve or at == toilet)
}

spec fn is_fair_move(home: Plan, hamster: Hamster, before: Beat, after: Beat) -> Bool {
  load = before.seeds.cheeks + before.bedding.cheeks
  fits = match home.tube_between(before.at, after.at) {
    some(:wide) => true
    some(:narrow) => load <= hamster.narrow_load
    none => false
  }

  before.at == after.at or (fits and after.seeds.cheeks + after.bedding.cheeks == load)
}

spec fn is_too_tight(home: Plan, hamster: Hamster, beat: Beat, next: Peg) -> Bool {
  home.tube_between(beat.at, next) == :narrow
    and beat.seeds.cheeks + beat.bedding.cheeks > hamster.narrow_load
}

spec fn is_within_reach(home: Plan, before: Beat, after: Beat) -> Bool {
  is_untouched_elsewhere(home, before.at, before.seeds, after.seeds)
    and is_untouched_elsewhere(home, before.at, before.bedding, after.bedding)
    and (before.at == after.at or is_all_untouched(before, after))
}

spec fn is_untouched_elsewhere(home: Plan, here: Peg, before: Stock, after: Stock) -> Bool {
  (home.chambers.get(:cage) == here or after.dish == before.dish)
    and every peg: Peg { peg == here or after.piles.get(peg) == before.piles.get(peg) }
}

pub spec fn is_untouched_out_of_reach(home: Plan, before: Stock, after: Stock) -> Bool {
  opaque
  every peg: Peg {
    is_joined_to_cage(home, peg) or after.piles.get(peg) == before.piles.get(peg)
  }
}

pub spec fn is_all_untouched(before: Beat, after: Beat) -> Bool {
  identical(after.seeds, before.seeds) and identical(after.bedding, before.bedding)
}

spec fn is_as_told(before: Beat, after: Beat) -> Bool {
  is_right = match after.act {
    :wake => false
    :pouch(cargo, count) => count >= 0 and changes_cheeks(before, after, cargo, count)
    :drop(cargo, count) | :stash(cargo, count) => count >= 0
      and changes_cheeks(before, after, cargo, -count)
      and after.stock(cargo).dish == before.stock(cargo).dish
    :eat(count) =>
      after.seeds.eaten == before.seeds.eaten + count and identical(after.bedding, before.bedding)
    :crawl | :sniff | :stuck(_) | :detour | :run | :relieve | :sleep =>
      is_all_untouched(before, after)
  }

  is_right and (after.act == :crawl) == (after.at != before.at)
}

spec fn changes_cheeks(before: Beat, after: Beat, cargo: Cargo, change: Int) -> Bool {
  other: Cargo = if cargo == :seeds { :bedding } else { :seeds }
  after.stock(cargo).cheeks == before.stock(cargo).cheeks + change
    and after.stock(cargo).eaten == before.stock(cargo).eaten
    and identical(after.stock(other), before.stock(other))
}

// Only the pile at `place` changes, and none does if that's the dish.
spec fn changes_piles(before: Stock, after: Stock, place: Place, change: Int) -> Bool {
  every peg: Peg {
    after.at(:pile(peg)) == before.at(:pile(peg)) + if place == :pile(peg) { change } else { 0 }
  }
}

pub fn Trail.new(
  hamster: Hamster,
  take home: Plan,
  bed: Peg,
  toilet: Peg,
  take first: Beat,
) -> Trail {
  require first.act == :wake
  proved require first.seeds.served + first.bedding.served <= Int.max_value()
  proved require is_joined_to_cage(home, first.at)
  proved require is_joined_to_cage(home, bed) and is_joined_to_cage(home, toilet)

  Trail { hamster, plan: home, bed, toilet, beats: [first] }
}

pub fn Trail.now(self) -> read Beat { @beats[@beats.size - 1] }

// Returns false, and leaves her where she is, if there's no tube that she fits through.
pub fn Trail.crawl(edit self, to: Peg) -> Bool {
  spec tube = old @plan.tube_between(@now().at, to)
  claim result == (tube == :wide or (tube == :narrow and old @now().load() <= @hamster.narrow_load))
  claim if result { @now().at == to } else { identical(self, old self) }

  bore = @plan.tube_between(@now().at, to) else return false
  if bore == :narrow and @now().load() > @hamster.narrow_load { return false }
  @beats.push(Beat { ..@now(), at: to, act: :crawl })
  true
}

// Adds an act that moves nothing.
pub fn Trail.note(edit self, act: Act) {
  proved require act is :sniff | :stuck(_) | :detour | :run | :relieve | :sleep
  proved require is_in_its_place(act, @now().at, @bed, @toilet)
  proved require if act is :stuck(next) { is_too_tight(@plan, @hamster, @now(), next) }
  claim identical(@now(), Beat { ..old @now(), act })

  @beats.push(Beat { ..@now(), act })
}

// Fills her cheeks from the pile at her feet, or from the dish.
pub fn Trail.pouch(edit self, cargo: Cargo, wanted: Int, from: Place) {
  proved require @is_in_reach(from)
  spec count = min(max(wanted, 0), old @now().stock(cargo).at(from))
  claim @now().at == old @now().at and changes_cheeks(old @now(), @now(), cargo, count)
  claim changes_piles(old @now().stock(cargo), @now().stock(cargo), from, -count)
  claim @now().seeds.dish
    == old @now().seeds.dish - if cargo == :seeds and from == :dish { count } else { 0 }

  var next = copy @now()
  next.act = :pouch(cargo, next.stock(cargo).move(wanted, from, :cheeks))
  @beats.push(next)
}

// Leaves part of her load behind, where she stands.
pub fn Trail.drop(edit self, cargo: Cargo, wanted: Int) {
  spec count = min(max(wanted, 0), old @now().stock(cargo).cheeks)
  claim never panics
  claim @now().at == old @now().at and changes_cheeks(old @now(), @now(), cargo, -count)

  var next = copy @now()
  next.act = :drop(cargo, next.stock(cargo).move(wanted, :cheeks, :pile(@now().at)))
  @beats.push(next)
}

// Empties her cheeks where she meant to.
pub fn Trail.stash(edit self, cargo: Cargo) {
  spec count = old @now().stock(cargo).cheeks
  claim changes_cheeks(old @now(), @now(), cargo, -count)
  claim changes_piles(old @now().stock(cargo), @now().stock(cargo), :pile(old @now().at), count)
  claim @now().seeds.dish == old @now().seeds.dish

  var next = copy @now()
  next.act = :stash(cargo, next.stock(cargo).move_all(:cheeks, :pile(@now().at)))
  @beats.push(next)
}

pub fn Trail.eat(edit self, wanted: Int, from: Place) {
  proved require @is_in_reach(from)
  spec count = min(max(wanted, 0), old @now().seeds.at(from))
  claim @now().seeds.cheeks == 0 and identical(@now().bedding, old @now().bedding)
  claim changes_piles(old @now().seeds, @now().seeds, from, -count)
  claim @now().seeds.dish == old @now().seeds.dish - if from == :dish { count } else { 0 }
  claim @now().seeds.eaten == old @now().seeds.eaten + old @now().seeds.cheeks + count

  var next = copy @now()
  next.seeds.move(wanted, from, :cheeks)
  next.act = :eat(next.seeds.cheeks)
  next.seeds.eat_from_cheeks()
  @beats.push(next)
}

pub fn Trail.is_in_reach(self, place: Place) -> Bool {
  place == :pile(@now().at) or (place == :dish and @now().at == @plan.cage())
}
