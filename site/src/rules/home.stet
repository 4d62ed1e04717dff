// A hamster's home from day to day: remodeling it, cleaning it, and turning out the lights.
import json { Json }
import ./choice { Choice, Outlook, Traces }
import ./grid { Gap, Peg }
import ./home_spec {
  begins_from, can_count_another_night, dish_level, fits_kit, has_piles_after, in_turn, is_allowed,
  is_changed_by, is_entered, is_possible, is_rearranged, is_within_three_changes, leads_to, pile,
  pile_after,
}
import ./night { Evening, Night }
import ./parts { Bore, Chamber }
import ./plan { Plan }
import ./sketch
import ./stock { Stock }
import ./stories { Story }
import ./tastes { Hamster, Role }
import ./trail { Cargo }
import ./weather { Weather, Weekday, weather_on }
import ./week { Week, most_changes }
import ./wishes

pub const full_dish = 12

pub type Change =
  | lay(Gap, Bore)
  | lift(Gap)
  | hang(Chamber, Peg)
  | take_down(Chamber)
  | cover(Chamber, Bool)
  | potty(Chamber?)
  | sign(Role, Chamber)
  | scoop(Chamber)
  | sweep(Cargo, Peg)
  | scrub(Chamber)

pub type Refusal =
  | out_of_tubes(Bore)
  | out_of_blankets
  | peg_taken
  | cage_stays
  | heart_set
  | no_such_chamber
  | out_of_nights
  | too_much_to_count
  | not_agreed
  | week_is_running
  | out_of_changes
  | signs_stay

// A night can be worked out again from its evening, so that's all that is kept of it.
pub data LastNight is Json { evening: Evening, was_upset: Bool }

pub type Home {
  pub readonly hamster: Hamster,
  pub readonly plan: Plan,
  pub readonly signs: Choice,
  pub readonly seeds: Stock = Stock(),
  pub readonly bedding: Stock = Stock(),
  pub readonly traces: Traces = Traces {},
  pub readonly is_upset: Bool = false,
  pub readonly nights: Size = 0,
  pub readonly last_night: LastNight? = none,
  // A week that's over is kept until the next night, so that its stars can be read.
  pub readonly week: Week? = none,
}
  // No cleaning or remodeling makes, loses or eats a seed or a tuft, or puts one in her cheeks.
  claim every method except [lights_out, restock] {
    is_rearranged(old @seeds, @seeds) and is_rearranged(old @bedding, @bedding)
  }
  // Nor does it turn the calendar, or change what happened last night.
  claim every method except [lights_out] {
    @nights == old @nights and identical(@last_night, old @last_night)
  }
  // Nor does it start or end a week, or change a star. In a week, the signs stay where they are.
  claim every method except [lights_out, start_week, give_up_week] { identical(@week, old @week) }
  claim every method { home_spec.weekday(old self) is none or @signs == old @signs }
  // It stays the same hamster's, and never outgrows her kit.
  claim every method { @hamster == old @hamster }
  claim every method {
    if fits_kit(@hamster, old @plan) { fits_kit(@hamster, @plan) }
  }

pub Home is Json

pub fn Home.new(hamster: Hamster) -> Home {
  claim result.hamster == hamster

  Home.built(hamster, sketch.read(stories.of(hamster).sketch))
}

pub fn Home.built(hamster: Hamster, take built: Plan) -> Home {
  var home = Home { hamster, plan: built, signs: stories.of(hamster).signs }
  home.restock()
  home
}

pub fn Home.story(self) -> Story { stories.of(@hamster) }

pub fn Home.spare_tubes(self, bore: Bore) -> Int {
  @story().tubes(bore) - @plan.tubes.count((_, laid) => laid == bore)
}

pub fn Home.spare_blankets(self) -> Int { @story().blankets - @plan.covered.size }

pub fn Home.spare_chambers(self) -> List<Chamber> {
  @story().chambers.filter(chamber => not @plan.chambers.has(chamber))
}

// Where she spends the day.
pub fn Home.sleeping_at(self) -> Peg {
  claim if @peg_used_as(:bed) is some(bed) { result == bed }

  // If her bed has been cleared out, she stays out of her toilet as long as there's another room.
  claim every route: List<Peg> {
    if @peg_used_as(:bed) is none and choice.leads_to_another_room(@plan, route) {
      result != @peg_used_as(:toilet)
    }
  }

  choice.resting_place(@plan, @traces)
}

pub fn Home.peg_used_as(self, role: Role) -> Peg? {
  @plan.chambers.get(try @traces.scents.get(role))
}

// Whether scrubbing this chamber, or taking it down, would upset her.
pub fn Home.is_precious(self, chamber: Chamber) -> Bool {
  @traces.scents.get(:bed) == chamber or @traces.scents.get(:pantry) == chamber
}

// Which night of a week tonight is. It's none unless a week is running.
pub fn Home.weekday(self) -> Weekday? {
  claim result == home_spec.weekday(self)

  (try @week).tonight()
}

pub fn Home.is_in_week(self) -> Bool { @weekday() is not none }

pub fn Home.weather(self) -> Weather { weather_on(@weekday()) }

// In how many more places the plan may differ from last night's. Outside a week there's no limit.
pub fn Home.changes_left(self) -> Int? {
  if not @is_in_week() { return none }
  most_changes - @plan.count_differences((try @last_night).evening.outlook.plan)
}

fn Home.is_overchanged(self) -> Bool {
  claim never panics
  claim result == not is_within_three_changes(self)

  @changes_left() is some(left) and left < 0
}

// What she would go by, if the lights went out now.
pub fn Home.tonight(self) -> Outlook {
  Outlook { hamster: @hamster, plan: @plan, traces: @traces, weekday: @weekday() }
}

pub fn Home.is_agreed(self) -> Bool { wishes.is_agreed(self, @replay()) }

pub fn Home.start_week(edit self) fails Refusal {
  spec is_agreed = old @replay() is some(last) and wishes.is_agreed(old self, last)
  claim succeeds == (is_agreed and home_spec.weekday(old self) is none)
  claim identical(self, Home { ..old self, week: if succeeds { Week {} } else { old @week } })

  if @is_in_week() { fail Refusal.week_is_running }
  if not @is_agreed() { fail Refusal.not_agreed }
  @week = Week {}
}

pub fn Home.give_up_week(edit self) {
  claim identical(self, Home { ..old self, week: @week }) and home_spec.weekday(self) is none

  if @is_in_week() { @week = none }
}

pub fn Home.lights_out(edit self) fails Refusal {
  claim never panics
  claim succeeds == (can_count_another_night(old self) and is_within_three_changes(old self))
  claim if fails { identical(self, old self) }

  // The only seeds that a night adds are those that fill the dish.
  claim if succeeds {
    @seeds.served == old @seeds.served + max(dish_level(old self) - old @seeds.dish, 0)
  }

  // The night is played by this home's own hamster, in this home as it stood at dusk, and the
  // morning is what that night left.
  claim if succeeds {
    @last_night is some(last) and begins_from(Night(last.evening), old self)
  }

  claim if succeeds {
    @last_night is some(last) and leads_to(Night(last.evening), self)
  }

  claim if succeeds {
    @last_night is some(last) and is_entered(Night(last.evening), old self, self)
  }

  // She scores and chooses just as `tonight` said that she would.
  claim if succeeds {
    @last_night is some(last)
      and identical(last.evening.outlook, old @tonight())
      and Night(last.evening).choice == old @tonight().choose()
  }

  claim if succeeds {
    identical(@plan, old @plan) and @signs == old @signs and @nights == old @nights + 1
  }

  claim if succeeds { @last_night?.was_upset == old @is_upset and not @is_upset }

  // If any route leads from the cage to another chamber, she isn't found asleep in her toilet.
  claim every route: List<Peg> {
    if succeeds and choice.leads_to_another_room(@plan, route) {
      @peg_used_as(:toilet) is some(fouled) and fouled != @sleeping_at()
    }
  }

  // Only a save that was edited by hand gets near these. Her load counts seeds and tufts together.
  if @nights == Size.largest() { fail Refusal.out_of_nights }
  if @seeds.served > Int.max_value() - @bedding.served - full_dish - night.full_nest {
    fail Refusal.too_much_to_count
  }

  // A fourth change is refused as it's made, so this too takes a save that was edited by hand.
  if @is_overchanged() { fail Refusal.out_of_changes }

  @restock()
  played = Night(Evening { outlook: @tonight(), seeds: @seeds, bedding: @bedding })
  @seeds = played.trail.now().seeds
  @bedding = played.trail.now().bedding
  @traces = played.traces_at_dawn()
  @last_night = LastNight { evening: played.evening, was_upset: @is_upset }
  @is_upset = false
  @nights += 1
  @week = week_after(self, played)
}

fn week_after(dawn: Home, played: Night) -> Week? {
  if not dawn.is_in_week() { return none }
  Week { missed: (try dawn.week).missed + [wishes.missed(dawn, played)] }
}

pub fn Home.replay(self) -> Night? {
  // The page replays whatever last night a save gave it, so a crash here would come at every
  // reload.
  claim never panics
  claim identical(result, @last_night.map(last => Night(last.evening)))

  Night(try @last_night?.evening)
}

fn Home.restock(edit self) {
  if @weekday()?.is_dish_filled != false { @seeds.top_up(full_dish) }
  @bedding.top_up(night.full_nest)
}

pub fn Home.apply(edit self, change: Change) fails Refusal {
  claim succeeds == is_allowed(old self, change)
  claim if fails { identical(self, old self) } else { is_within_three_changes(self) }
  claim if succeeds {
    is_changed_by(old @plan, change, @plan) and has_piles_after(old self, change, self)
  }

  var changed = copy self
  changed.make(change)
  prove every tried: Plan {
    home_spec.differences(changed.plan, tried) == home_spec.differences_after(@plan, change, tried)
  } by {
    home_spec.differs_as_foreseen(@plan, change, changed.plan, tried)
  }

  if changed.is_overchanged() { fail Refusal.out_of_changes }
  self = changed
}

// Makes a change, however many there have been today.
fn Home.make(edit self, change: Change) fails Refusal {
  claim succeeds == is_possible(old self, change)
  claim if succeeds { is_changed_by(old @plan, change, @plan) }
  claim if succeeds { has_piles_after(old self, change, self) }

  match change {
    :lay(gap, bore) => @lay(gap, bore)
    :lift(gap) => @plan.remove_tube(gap)
    :hang(chamber, peg) => @hang(chamber, peg)
    :take_down(chamber) => @take_down(chamber)
    :cover(chamber, is_covered) => @cover(chamber, is_covered)
    :potty(room) => @move_potty(room)
    :sign(role, chamber) => @move_sign(role, chamber)
    :scoop(chamber) => _ = @traces.droppings.swap_remove(chamber)
    :sweep(cargo, peg) => @sweep(cargo, peg)
    :scrub(chamber) => @scrub(chamber)
  }

  prove every peg: Peg {
    every cargo: Cargo {
      pile(self, cargo, peg) == pile_after(old self, change, cargo, peg)
    }
  }

  @tip_out_loose_piles()
}

// Whatever lay in a part that has gone is tipped back into the dish.
fn Home.tip_out_loose_piles(edit self) {
  claim identical(self, Home { ..old self, seeds: @seeds, bedding: @bedding })
  claim every peg: Peg {
    every cargo: Cargo {
      pile(self, cargo, peg) == if @plan.has_floor(peg) { pile(old self, cargo, peg) } else { 0 }
    }
  }

  for at, peg in grid.pegs {
    invariant every other: Peg {
      every cargo: Cargo {
        is_tipped = grid.pegs[..at].has(other) and not @plan.has_floor(other)
        pile(self, cargo, other) == if is_tipped { 0 } else { pile(old self, cargo, other) }
      }
    }

    if not @plan.has_floor(peg) { @empty(peg) }
  }
}

// Stops at the first change that's refused, and keeps those before it.
pub fn Home.apply_all(edit self, changes: [Change]) -> ignorable Refusal? {
  claim identical((self, result), in_turn(old self, changes))

  for at, change in changes {
    invariant identical(in_turn(self, changes[at..]), in_turn(old self, changes))

    @apply(change) catch refusal { return refusal }
  }

  none
}

fn Home.lay(edit self, gap: Gap, bore: Bore) {
  if @plan.tubes.get(gap) == bore { return }
  if @spare_tubes(bore) <= 0 { fail Refusal.out_of_tubes(bore) }
  @plan.lay_tube(gap, bore)
}

// A chamber that's moved takes its contents along, and trades places with any that's in its way.
fn Home.hang(edit self, chamber: Chamber, peg: Peg) {
  claim if succeeds {
    every at: Peg {
      every cargo: Cargo {
        pile(self, cargo, at) == pile_after(old self, :hang(chamber, peg), cargo, at)
      }
    }
  }

  (from, other) = (@plan.chambers.get(chamber), @plan.chamber_at(peg))
  if from == peg { return }
  if chamber == :cage or other == :cage { fail Refusal.cage_stays }
  if not @story().chambers.has(chamber) { fail Refusal.no_such_chamber }
  if from is none and other is not none { fail Refusal.peg_taken }

  if other is some(neighbor) { @plan.swap(chamber, neighbor) } else { _ = @plan.hang(chamber, peg) }
  left = from else return
  shift(edit @seeds, left, peg, is_swap: other is not none)
  shift(edit @bedding, left, peg, is_swap: other is not none)
}

fn shift(edit piles: Stock, from: Peg, to: Peg, is_swap: Bool = false) {
  spec here = old piles.at(:pile(from))
  spec there = old piles.at(:pile(to))
  claim piles.at(:pile(from)) == if is_swap { there } else { 0 }
  claim piles.at(:pile(to)) == if is_swap { here } else { here + there }
  claim every peg: Peg {
    peg == from or peg == to or piles.piles.get(peg) == old piles.piles.get(peg)
  }

  coming_back = if is_swap { piles.at(:pile(to)) } else { 0 }
  piles.move_all(:pile(from), :pile(to))
  piles.move(coming_back, :pile(to), :pile(from))
}

fn Home.take_down(edit self, chamber: Chamber) {
  if chamber == :cage { fail Refusal.cage_stays }
  @scrub(chamber)
  @plan.take_down(chamber)
}

fn Home.cover(edit self, chamber: Chamber, is_covered: Bool) {
  if not @plan.chambers.has(chamber) { fail Refusal.no_such_chamber }
  needs_one = is_covered and not @plan.covered.has(chamber)
  if needs_one and @spare_blankets() <= 0 { fail Refusal.out_of_blankets }
  @plan.set_covered(chamber, is_covered)
}

// With no room, it's taken out.
fn Home.move_potty(edit self, room: Chamber?) {
  if room is some(chamber) and not @plan.chambers.has(chamber) { fail Refusal.no_such_chamber }
  @plan.set_potty(room)
}

fn Home.move_sign(edit self, role: Role, chamber: Chamber) {
  if @signs.of(role) == chamber { return }
  if @is_in_week() { fail Refusal.signs_stay }
  if @story().fixed.has(role) { fail Refusal.heart_set }
  if not @plan.chambers.has(chamber) { fail Refusal.no_such_chamber }
  @signs.of(role) = chamber
}

// Sweeping is gentle, and goes round her nest and her hoard.
fn Home.sweep(edit self, cargo: Cargo, peg: Peg) {
  if cargo == :seeds and @peg_used_as(:pantry) != peg { @seeds.move_all(:pile(peg), :dish) }
  if cargo == :bedding and @peg_used_as(:bed) != peg { @bedding.move_all(:pile(peg), :dish) }
}

// Scrubbing takes out everything, even the scent that would have brought her back.
fn Home.scrub(edit self, chamber: Chamber) {
  peg = @plan.chambers.get(chamber) else fail Refusal.no_such_chamber
  if @is_precious(chamber) { @is_upset = true }
  @empty(peg)
  @traces.scents.retain((_, scented) => scented != chamber)
  _ = @traces.droppings.swap_remove(chamber)
}

fn Home.empty(edit self, peg: Peg) {
  claim identical(self, Home { ..old self, seeds: @seeds, bedding: @bedding })
  claim every other: Peg {
    every cargo: Cargo {
      pile(self, cargo, other) == if other == peg { 0 } else { pile(old self, cargo, other) }
    }
  }

  @seeds.move_all(:pile(peg), :dish)
  @bedding.move_all(:pile(peg), :dish)
}
