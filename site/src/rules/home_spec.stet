// What the claims in home.stet mean. None of this runs, and it mustn't be merged with the code that
// it checks.
import ./choice { Outlook }
import ./grid { Gap, Peg }
import ./home { Change, Home, Refusal, full_dish }
import ./night { Night }
import ./parts { Bore, Chamber }
import ./plan { Plan }
import ./routes { is_joined_to_cage }
import ./stock { Stock }
import ./stories
import ./tastes { Hamster }
import ./trail { Cargo }
import ./weather { Weekday }
import ./wishes

pub spec fn is_rearranged(before: Stock, after: Stock) -> Bool {
  after.served == before.served and after.eaten == before.eaten and after.cheeks == before.cheeks
}

pub spec fn fits_kit(hamster: Hamster, built: Plan) -> Bool {
  kit = stories.of(hamster)
  built.tubes.count((_, bore) => bore == :wide) <= kit.wide_tubes
    and built.tubes.count((_, bore) => bore == :narrow) <= kit.narrow_tubes
    and built.covered.size <= kit.blankets
    and every chamber, _ in built.chambers { kit.chambers.has(chamber) }
}

// A change is made if this holds, and refused if it doesn't.
pub spec fn is_allowed(current: Home, change: Change) -> Bool {
  is_possible(current, change)
    and if plan_to_keep(current) is some(tried) {
      differences_after(current.plan, change, tried) <= 3
    }
}

// All that a change needs, apart from the three a day.
pub spec fn is_possible(current: Home, change: Change) -> Bool {
  hung = current.plan.chambers
  match change {
    :lay(gap, bore) => current.plan.tubes.get(gap) == bore or current.spare_tubes(bore) > 0
    :hang(chamber, peg) => hung.get(chamber) == peg
      or (chamber != :cage
        and current.plan.cage() != peg
        and current.story().chambers.has(chamber)
        and (hung.has(chamber) or every _, taken in hung { taken != peg }))
    :take_down(chamber) => hung.has(chamber) and chamber != :cage
    :cover(chamber, is_covered) => hung.has(chamber)
      and (not is_covered or current.plan.covered.has(chamber) or current.spare_blankets() > 0)
    :sign(role, chamber) => current.signs.of(role) == chamber
      or (hung.has(chamber) and not current.story().fixed.has(role) and weekday(current) is none)
    :scrub(chamber) | :potty(some(chamber)) => hung.has(chamber)
    :potty(none) | :lift(_) | :scoop(_) | :sweep(_, _) => true
  }
}

pub spec fn weekday(current: Home) -> Weekday? {
  match current.week?.missed.size {
    some(0) => :monday
    some(1) => :tuesday
    some(2) => :wednesday
    some(3) => :thursday
    some(4) => :friday
    some(5) => :saturday
    some(6) => :sunday
    else => none
  }
}

// In a week, that's last night's.
spec fn plan_to_keep(current: Home) -> Plan? {
  if weekday(current) is none { none } else { current.last_night?.evening.outlook.plan }
}

pub spec fn is_within_three_changes(current: Home) -> Bool {
  if plan_to_keep(current) is some(tried) { differences(current.plan, tried) <= 3 }
}

// Each gap whose tube differs, and each chamber whose peg, blanket or potty differs.
pub spec fn differences(today: Plan, tried: Plan) -> Int {
  opaque
  grid.gaps.count(gap => today.tubes.get(gap) != tried.tubes.get(gap))
    + Chamber.all.count(chamber => {
      today.chambers.get(chamber) != tried.chambers.get(chamber)
        or today.covered.has(chamber) != tried.covered.has(chamber)
        or (today.potty == chamber) != (tried.potty == chamber)
    })
}

pub spec fn differences_after(today: Plan, change: Change, tried: Plan) -> Int {
  opaque
  grid.gaps.count(gap => tube_after(today, change, gap) != tried.tubes.get(gap))
    + Chamber.all.count(chamber => {
      peg_after(today, change, chamber) != tried.chambers.get(chamber)
        or is_covered_after(today, change, chamber) != tried.covered.has(chamber)
        or (potty_after(today, change) == chamber) != (tried.potty == chamber)
    })
}

pub proof fn differs_as_foreseen(before: Plan, change: Change, after: Plan, tried: Plan) {
  require is_changed_by(before, change, after)
  claim differences(after, tried) == differences_after(before, change, tried)

  count_same(
    grid.gaps,
    gap => after.tubes.get(gap) != tried.tubes.get(gap),
    gap => tube_after(before, change, gap) != tried.tubes.get(gap),
  )
  count_same(
    Chamber.all,
    chamber => after.chambers.get(chamber) != tried.chambers.get(chamber)
      or after.covered.has(chamber) != tried.covered.has(chamber)
      or (after.potty == chamber) != (tried.potty == chamber),
    chamber => peg_after(before, change, chamber) != tried.chambers.get(chamber)
      or is_covered_after(before, change, chamber) != tried.covered.has(chamber)
      or (potty_after(before, change) == chamber) != (tried.potty == chamber),
  )
}

pub spec fn is_changed_by(before: Plan, change: Change, after: Plan) -> Bool {
  (every gap: Gap { after.tubes.get(gap) == tube_after(before, change, gap) })
    and after.potty == potty_after(before, change)
    and every chamber: Chamber {
      after.chambers.get(chamber) == peg_after(before, change, chamber)
        and after.covered.has(chamber) == is_covered_after(before, change, chamber)
    }
}

spec fn tube_after(before: Plan, change: Change, gap: Gap) -> Bore? {
  match change {
    :lay(laid, bore) if laid == gap => bore
    :lift(lifted) if lifted == gap => none
    else => before.tubes.get(gap)
  }
}

spec fn peg_after(before: Plan, change: Change, chamber: Chamber) -> Peg? {
  match change {
    :hang(hung, to) if hung == chamber => to
    :hang(hung, to) if before.chambers.get(chamber) == to => before.chambers.get(hung)
    :take_down(taken) if taken == chamber => none
    else => before.chambers.get(chamber)
  }
}

spec fn is_covered_after(before: Plan, change: Change, chamber: Chamber) -> Bool {
  match change {
    :cover(covered, is_covered) if covered == chamber => is_covered
    :take_down(taken) if taken == chamber => false
    else => before.covered.has(chamber)
  }
}

spec fn potty_after(before: Plan, change: Change) -> Chamber? {
  match change {
    :potty(room) => room
    :take_down(taken) if before.potty == taken => none
    else => before.potty
  }
}

pub spec fn pile(current: Home, cargo: Cargo, peg: Peg) -> Int {
  (if cargo == :seeds { current.seeds.piles.get(peg) } else { current.bedding.piles.get(peg) })
    else 0
}

// Since the total is kept, whatever leaves a pile here has gone back in the dish or the rack.
pub spec fn has_piles_after(before: Home, change: Change, after: Home) -> Bool {
  every peg: Peg {
    every cargo: Cargo {
      kept = pile_after(before, change, cargo, peg)
      pile(after, cargo, peg) == if after.plan.has_floor(peg) { kept } else { 0 }
    }
  }
}

// What a change leaves in the pile at a peg, if there's still a floor there.
pub spec fn pile_after(before: Home, change: Change, cargo: Cargo, peg: Peg) -> Int {
  hung = before.plan.chambers
  here = pile(before, cargo, peg)
  is_hers = before.peg_used_as(if cargo == :seeds { :pantry } else { :bed }) == peg
  match change {
    :scrub(chamber) | :take_down(chamber) => if hung.get(chamber) == peg { 0 } else { here }
    :sweep(swept, at) => if swept == cargo and at == peg and not is_hers { 0 } else { here }
    :hang(chamber, to) => {
      from = hung.get(chamber) else return here
      if from == to or (peg != from and peg != to) { return here }
      is_swap = any _, taken in hung { taken == to }
      if is_swap {
        return pile(before, cargo, if peg == to { from } else { to })
      }

      if peg == to { here + pile(before, cargo, from) } else { 0 }
    }
    else => here
  }
}

// Each change is made in turn, up to the first that's refused.
pub spec fn in_turn(current: Home, changes: [Change]) -> (Home, Refusal?) {
  first = changes.first() else return (current, none)
  (changed, refusal) = attempt(current, first)
  if refusal is none { in_turn(changed, changes[1..]) } else { (current, refusal) }
}

// `Home.apply`, in a form that a claim can call.
fn attempt(take current: Home, change: Change) -> (Home, Refusal?) {
  current.apply(change) catch refusal { return (current, refusal) }
  (current, none)
}

// A night adds at most 12 seeds and 6 tufts.
pub spec fn can_count_another_night(dusk: Home) -> Bool {
  dusk.nights < 72_057_594_037_927_936
    and dusk.seeds.served + dusk.bedding.served + 18 <= Int.max_value()
}

// Nothing happens between dusk and the first beat, except that the dish and the rack are filled,
// and she's lifted into the cage if she's cut off from it.
pub spec fn begins_from(played: Night, dusk: Home) -> Bool {
  (first, lay_at) = (played.trail.beats[0], dusk.sleeping_at())
  played.trail.hamster == dusk.hamster
    and first.at == (if is_joined_to_cage(dusk.plan, lay_at) { lay_at } else { dusk.plan.cage() })
    and identical(played.trail.plan, dusk.plan)
    and identical(played.evening.outlook, Outlook {
      hamster: dusk.hamster,
      plan: dusk.plan,
      traces: dusk.traces,
      weekday: weekday(dusk),
    })
    and is_topped_up(dusk.seeds, first.seeds, dish_level(dusk))
    and is_topped_up(dusk.bedding, first.bedding, night.full_nest)
}

pub spec fn dish_level(dusk: Home) -> Int {
  if weekday(dusk) is some(:tuesday | :wednesday | :sunday) { 0 } else { full_dish }
}

spec fn is_topped_up(before: Stock, after: Stock, level: Int) -> Bool {
  after.dish == max(before.dish, level)
    and identical(after.piles, before.piles)
    and after.cheeks == before.cheeks
    and after.eaten == before.eaten
}

// Nothing happens between the last beat and the morning.
pub spec fn leads_to(played: Night, dawn: Home) -> Bool {
  last = played.trail.now()
  identical(dawn.seeds, last.seeds)
    and identical(dawn.bedding, last.bedding)
    and identical(dawn.traces, played.traces_at_dawn())
    and dawn.sleeping_at() == last.at
}

// A night of a week is added to its calendar, with a star just if it met all eight wishes. Any
// other night leaves no week.
pub spec fn is_entered(played: Night, dusk: Home, dawn: Home) -> Bool {
  if weekday(dusk) is none { return dawn.week is none }
  (some(was), some(now)) = (dusk.week, dawn.week) else return false
  count = was.missed.size
  now.missed.size == count + 1
    and now.missed[..count] == was.missed
    and now.missed[count].is_empty()
      == (wishes.meets_all_seven(dawn, played) and played.shortfall() == 0)
}
