// A hamster's home from day to day: remodeling it, cleaning it, and turning out the lights.
import json { Json }
import ./choice { Choice, Outlook, Traces }
import ./grid { Gap, Peg }
import ./night { Evening, Night }
import ./parts { Bore, Chamber }
import ./plan { Plan }
import ./sketch
import ./stock { Stock }
import ./stories { Story }
import ./tastes { Hamster, Role }
import ./trail { Cargo }

pub const full_dish = 12

pub type Change =
  | lay(Gap, Bore)
  | lift(Gap)
  | hang(Chamber, Peg)
  | take_down(Chamber)
  | cover(Chamber, Bool)
  | sign(Role, Chamber)
  | scoop(Chamber)
  | sweep(Cargo, Peg)
  | scrub(Chamber)

pub type Refusal =
  | out_of_tubes(Bore)
  | out_of_blankets
  | peg_taken
  | cage_stays
  | heart_set
  | no_such_chamber

// A night can be worked out again from its evening, so that's all that is kept of it.
pub data LastNight is Json { evening: Evening, was_upset: Bool }

pub type Home {
  pub readonly hamster: Hamster,
  pub readonly plan: Plan,
  pub readonly signs: Choice,
  pub readonly seeds: Stock = Stock(),
  pub readonly bedding: Stock = Stock(),
  pub readonly traces: Traces = Traces {},
  pub readonly is_upset: Bool = false,
  pub readonly nights: Size = 0,
  pub readonly last_night: LastNight? = none,
}
  // No cleaning or remodeling makes, loses or eats a seed or a tuft, or puts one in her cheeks.
  claim every method except [lights_out, restock] {
    is_rearranged(old @seeds, @seeds) and is_rearranged(old @bedding, @bedding)
  }
  // Nor does it turn the calendar, or change what happened last night.
  claim every method except [lights_out] {
    @nights == old @nights and identical(@last_night, old @last_night)
  }
  claim every method { @hamster == old @hamster }
  claim every method {
    if fits_kit(@hamster, old @plan) { fits_kit(@hamster, @plan) }
  }

spec fn is_rearranged(before: Stock, after: Stock) -> Bool {
  after.served == before.served and after.eaten == before.eaten and after.cheeks == before.cheeks
}

spec fn fits_kit(hamster: Hamster, built: Plan) -> Bool {
  kit = stories.of(hamster)
  built.tubes.count((_, bore) => bore == :wide) <= kit.wide_tubes
    and built.tubes.count((_, bore) => bore == :narrow) <= kit.narrow_tubes
    and built.covered.size <= kit.blankets
    and every chamber, _ in built.chambers { kit.chambers.has(chamber) }
}

pub Home is Json

pub fn Home.new(hamster: Hamster) -> Home {
  claim result.hamster == hamster

  Home.built(hamster, sketch.read(stories.of(hamster).sketch))
}

pub fn Home.built(hamster: Hamster, take built: Plan) -> Home {
  var home = Home { hamster, plan: built, signs: stories.of(hamster).signs }
  home.restock()
  home
}

pub fn Home.story(self) -> Story { stories.of(@hamster) }

pub fn Home.spare_tubes(self, bore: Bore) -> Int {
  @story().tubes(bore) - @plan.tubes.count((_, laid) => laid == bore)
}

pub fn Home.spare_blankets(self) -> Int { @story().blankets - @plan.covered.size }

pub fn Home.spare_chambers(self) -> List<Chamber> {
  @story().chambers.filter(chamber => not @plan.chambers.has(chamber))
}

// Where she spends the day.
pub fn Home.sleeping_at(self) -> Peg { @peg_used_as(:bed) else @plan.cage() }

pub fn Home.peg_used_as(self, role: Role) -> Peg? {
  @plan.chambers.get(try @traces.scents.get(role))
}

// Whether scrubbing this chamber, or taking it down, would upset her.
pub fn Home.is_precious(self, chamber: Chamber) -> Bool {
  @traces.scents.get(:bed) == chamber or @traces.scents.get(:pantry) == chamber
}

pub fn Home.lights_out(edit self) {
  // The only seeds that a night adds are those that fill the dish.
  claim @seeds.served == old @seeds.served + max(full_dish - old @seeds.dish, 0)

  // The night is played by this home's own hamster, in this home as it stood at dusk, and the
  // morning is what that night left.
  claim @last_night is some(last) and begins_from(Night(last.evening), old self)
  claim @last_night is some(last) and leads_to(Night(last.evening), self)
  claim identical(@plan, old @plan) and @signs == old @signs and @nights == old @nights + 1
  claim @last_night?.was_upset == old @is_upset and not @is_upset

  // If any route leads from the cage to another chamber, she isn't found asleep in her toilet.
  claim every route: List<Peg> {
    if choice.leads_to_another_room(@plan, route) {
      @peg_used_as(:toilet) is some(fouled) and fouled != @sleeping_at()
    }
  }

  @restock()
  outlook = Outlook { hamster: @hamster, plan: @plan, traces: @traces }
  played = Night(Evening { outlook, seeds: @seeds, bedding: @bedding })
  @seeds = played.trail.now().seeds
  @bedding = played.trail.now().bedding
  @traces = played.traces_at_dawn()
  @last_night = LastNight { evening: played.evening, was_upset: @is_upset }
  @is_upset = false
  @nights += 1
}

spec fn begins_from(played: Night, dusk: Home) -> Bool {
  first = played.trail.beats[0]
  played.trail.hamster == dusk.hamster
    and identical(played.trail.plan, dusk.plan)
    and identical(played.evening.outlook, Outlook {
      hamster: dusk.hamster,
      plan: dusk.plan,
      traces: dusk.traces,
    })
    and is_topped_up(dusk.seeds, first.seeds, full_dish)
    and is_topped_up(dusk.bedding, first.bedding, night.full_nest)
}

spec fn is_topped_up(before: Stock, after: Stock, level: Int) -> Bool {
  after.dish == max(before.dish, level)
    and identical(after.piles, before.piles)
    and after.cheeks == before.cheeks
    and after.eaten == before.eaten
}

spec fn leads_to(played: Night, dawn: Home) -> Bool {
  last = played.trail.now()
  identical(dawn.seeds, last.seeds)
    and identical(dawn.bedding, last.bedding)
    and identical(dawn.traces, played.traces_at_dawn())
    and dawn.sleeping_at() == last.at
}

pub fn Home.replay(self) -> Night? {
  claim identical(result, @last_night.map(last => Night(last.evening)))

  Night(try @last_night?.evening)
}

fn Home.restock(edit self) {
  @seeds.top_up(full_dish)
  @bedding.top_up(night.full_nest)
}

pub fn Home.apply(edit self, change: Change) fails Refusal {
  claim succeeds == is_allowed(old self, change)
  claim if fails { identical(self, old self) }

  // Since the total is kept, whatever leaves a pile here has gone back in the dish or the rack.
  claim if succeeds {
    every peg: Peg {
      every cargo: Cargo {
        kept = pile_after(old self, change, cargo, peg)
        pile(self, cargo, peg) == if @plan.has_floor(peg) { kept } else { 0 }
      }
    }
  }

  match change {
    :lay(gap, bore) => @lay(gap, bore)
    :lift(gap) => @plan.remove_tube(gap)
    :hang(chamber, peg) => @hang(chamber, peg)
    :take_down(chamber) => @take_down(chamber)
    :cover(chamber, is_covered) => @cover(chamber, is_covered)
    :sign(role, chamber) => @move_sign(role, chamber)
    :scoop(chamber) => _ = @traces.droppings.swap_remove(chamber)
    :sweep(cargo, peg) => @sweep(cargo, peg)
    :scrub(chamber) => @scrub(chamber)
  }

  prove every peg: Peg {
    every cargo: Cargo {
      pile(self, cargo, peg) == pile_after(old self, change, cargo, peg)
    }
  }

  @tip_out_loose_piles()
}

// Whatever lay in a part that has gone is tipped back into the dish.
fn Home.tip_out_loose_piles(edit self) {
  claim identical(self, Home { ..old self, seeds: @seeds, bedding: @bedding })
  claim every peg: Peg {
    every cargo: Cargo {
      pile(self, cargo, peg) == if @plan.has_floor(peg) { pile(old self, cargo, peg) } else { 0 }
    }
  }

  for at, peg in grid.pegs {
    invariant identical(self, Home { ..old self, seeds: @seeds, bedding: @bedding })
    invariant every other: Peg {
      every cargo: Cargo {
        is_tipped = grid.pegs[..at].has(other) and not @plan.has_floor(other)
        pile(self, cargo, other) == if is_tipped { 0 } else { pile(old self, cargo, other) }
      }
    }

    if not @plan.has_floor(peg) { @empty(peg) }
  }
}

spec fn is_allowed(home: Home, change: Change) -> Bool {
  hung = home.plan.chambers
  match change {
    :lay(gap, bore) => home.plan.tubes.get(gap) == bore or home.spare_tubes(bore) > 0
    :hang(chamber, peg) => hung.get(chamber) == peg
      or (chamber != :cage
        and home.plan.cage() != peg
        and home.story().chambers.has(chamber)
        and (hung.has(chamber) or every _, taken in hung { taken != peg }))
    :take_down(chamber) => hung.has(chamber) and chamber != :cage
    :cover(chamber, is_covered) => hung.has(chamber)
      and (not is_covered or home.plan.covered.has(chamber) or home.spare_blankets() > 0)
    :sign(role, chamber) =>
      home.signs.of(role) == chamber or (hung.has(chamber) and not home.story().fixed.has(role))
    :scrub(chamber) => hung.has(chamber)
    :lift(_) | :scoop(_) | :sweep(_, _) => true
  }
}

spec fn pile(home: Home, cargo: Cargo, peg: Peg) -> Int {
  (if cargo == :seeds { home.seeds.piles.get(peg) } else { home.bedding.piles.get(peg) }) else 0
}

// What a change leaves in the pile at a peg, if there's still a floor there.
spec fn pile_after(before: Home, change: Change, cargo: Cargo, peg: Peg) -> Int {
  hung = before.plan.chambers
  here = pile(before, cargo, peg)
  is_hers = before.peg_used_as(if cargo == :seeds { :pantry } else { :bed }) == peg
  match change {
    :scrub(chamber) | :take_down(chamber) => if hung.get(chamber) == peg { 0 } else { here }
    :sweep(swept, at) => if swept == cargo and at == peg and not is_hers { 0 } else { here }
    :hang(chamber, to) => {
      from = hung.get(chamber) else return here
      if from == to or (peg != from and peg != to) { return here }
      is_swap = any _, taken in hung { taken == to }
      if is_swap {
        return pile(before, cargo, if peg == to { from } else { to })
      }

      if peg == to { here + pile(before, cargo, from) } else { 0 }
    }
    else => here
  }
}

// Stops at the first change that's refused, and keeps those before it.
pub fn Home.apply_all(edit self, changes: [Change]) -> ignorable Refusal? {
  claim identical((self, result), in_turn(old self, changes))

  for at, change in changes {
    invariant identical(in_turn(self, changes[at..]), in_turn(old self, changes))

    @apply(change) catch refusal { return refusal }
  }

  none
}

spec fn in_turn(home: Home, changes: [Change]) -> (Home, Refusal?) {
  first = changes.first() else return (home, none)
  (changed, refusal) = attempt(home, first)
  if refusal is none { in_turn(changed, changes[1..]) } else { (home, refusal) }
}

// `apply`, in a form that a claim can call.
fn attempt(take home: Home, change: Change) -> (Home, Refusal?) {
  home.apply(change) catch refusal { return (home, refusal) }
  (home, none)
}

fn Home.lay(edit self, gap: Gap, bore: Bore) {
  if @plan.tubes.get(gap) == bore { return }
  if @spare_tubes(bore) <= 0 { fail Refusal.out_of_tubes(bore) }
  @plan.lay_tube(gap, bore)
}

// A chamber that's moved takes its contents along, and trades places with any that's in its way.
fn Home.hang(edit self, chamber: Chamber, peg: Peg) {
  claim if succeeds {
    every at: Peg {
      every cargo: Cargo {
        pile(self, cargo, at) == pile_after(old self, :hang(chamber, peg), cargo, at)
      }
    }
  }

  (from, other) = (@plan.chambers.get(chamber), @plan.chamber_at(peg))
  if from == peg { return }
  if chamber == :cage or other == :cage { fail Refusal.cage_stays }
  if not @story().chambers.has(chamber) { fail Refusal.no_such_chamber }
  if from is none and other is not none { fail Refusal.peg_taken }

  if other is some(neighbor) { @plan.swap(chamber, neighbor) } else { _ = @plan.hang(chamber, peg) }
  left = from else return
  shift(edit @seeds, left, peg, is_swap: other is not none)
  shift(edit @bedding, left, peg, is_swap: other is not none)
}

fn shift(edit piles: Stock, from: Peg, to: Peg, is_swap: Bool = false) {
  spec here = old piles.at(:pile(from))
  spec there = old piles.at(:pile(to))
  claim piles.at(:pile(from)) == if is_swap { there } else { 0 }
  claim piles.at(:pile(to)) == if is_swap { here } else { here + there }
  claim every peg: Peg {
    peg == from or peg == to or piles.piles.get(peg) == old piles.piles.get(peg)
  }

  coming_back = if is_swap { piles.at(:pile(to)) } else { 0 }
  piles.move_all(:pile(from), :pile(to))
  piles.move(coming_back, :pile(to), :pile(from))
}

fn Home.take_down(edit self, chamber: Chamber) {
  if chamber == :cage { fail Refusal.cage_stays }
  @scrub(chamber)
  @plan.take_down(chamber)
}

fn Home.cover(edit self, chamber: Chamber, is_covered: Bool) {
  if not @plan.chambers.has(chamber) { fail Refusal.no_such_chamber }
  needs_one = is_covered and not @plan.covered.has(chamber)
  if needs_one and @spare_blankets() <= 0 { fail Refusal.out_of_blankets }
  @plan.set_covered(chamber, is_covered)
}

fn Home.move_sign(edit self, role: Role, chamber: Chamber) {
  if @signs.of(role) == chamber { return }
  if @story().fixed.has(role) { fail Refusal.heart_set }
  if not @plan.chambers.has(chamber) { fail Refusal.no_such_chamber }
  @signs.of(role) = chamber
}

// Sweeping is gentle, and goes round her nest and her hoard.
fn Home.sweep(edit self, cargo: Cargo, peg: Peg) {
  if cargo == :seeds and @peg_used_as(:pantry) != peg { @seeds.move_all(:pile(peg), :dish) }
  if cargo == :bedding and @peg_used_as(:bed) != peg { @bedding.move_all(:pile(peg), :dish) }
}

// Scrubbing takes out everything, even the scent that would have brought her back.
fn Home.scrub(edit self, chamber: Chamber) {
  peg = @plan.chambers.get(chamber) else fail Refusal.no_such_chamber
  if @is_precious(chamber) { @is_upset = true }
  @empty(peg)
  @traces.scents.retain((_, scented) => scented != chamber)
  _ = @traces.droppings.swap_remove(chamber)
}

fn Home.empty(edit self, peg: Peg) {
  claim identical(self, Home { ..old self, seeds: @seeds, bedding: @bedding })
  claim every other: Peg {
    every cargo: Cargo {
      pile(self, cargo, other) == if other == peg { 0 } else { pile(old self, cargo, other) }
    }
  }

  @seeds.move_all(:pile(peg), :dish)
  @bedding.move_all(:pile(peg), :dish)
}
