// What the claims in home.stet mean. None of this runs, and it mustn't be merged with the code that
// it checks.
import ./choice { Outlook }
import ./grid { Peg }
import ./home { Change, Home, Refusal, full_dish }
import ./night { Night }
import ./plan { Plan }
import ./routes { is_joined_to_cage }
import ./stock { Stock }
import ./stories
import ./tastes { Hamster }
import ./trail { Cargo }

pub spec fn is_rearranged(before: Stock, after: Stock) -> Bool {
  after.served == before.served and after.eaten == before.eaten and after.cheeks == before.cheeks
}

pub spec fn fits_kit(hamster: Hamster, built: Plan) -> Bool {
  kit = stories.of(hamster)
  built.tubes.count((_, bore) => bore == :wide) <= kit.wide_tubes
    and built.tubes.count((_, bore) => bore == :narrow) <= kit.narrow_tubes
    and built.covered.size <= kit.blankets
    and every chamber, _ in built.chambers { kit.chambers.has(chamber) }
}

// A change is made if this holds, and refused if it doesn't.
pub spec fn is_allowed(current: Home, change: Change) -> Bool {
  hung = current.plan.chambers
  match change {
    :lay(gap, bore) => current.plan.tubes.get(gap) == bore or current.spare_tubes(bore) > 0
    :hang(chamber, peg) => hung.get(chamber) == peg
      or (chamber != :cage
        and current.plan.cage() != peg
        and current.story().chambers.has(chamber)
        and (hung.has(chamber) or every _, taken in hung { taken != peg }))
    :take_down(chamber) => hung.has(chamber) and chamber != :cage
    :cover(chamber, is_covered) => hung.has(chamber)
      and (not is_covered or current.plan.covered.has(chamber) or current.spare_blankets() > 0)
    :sign(role, chamber) => current.signs.of(role) == chamber
      or (hung.has(chamber) and not current.story().fixed.has(role))
    :scrub(chamber) => hung.has(chamber)
    :lift(_) | :scoop(_) | :sweep(_, _) => true
  }
}

pub spec fn pile(current: Home, cargo: Cargo, peg: Peg) -> Int {
  (if cargo == :seeds { current.seeds.piles.get(peg) } else { current.bedding.piles.get(peg) })
    else 0
}

// What a change leaves in the pile at a peg, if there's still a floor there.
pub spec fn pile_after(before: Home, change: Change, cargo: Cargo, peg: Peg) -> Int {
  hung = before.plan.chambers
  here = pile(before, cargo, peg)
  is_hers = before.peg_used_as(if cargo == :seeds { :pantry } else { :bed }) == peg
  match change {
    :scrub(chamber) | :take_down(chamber) => if hung.get(chamber) == peg { 0 } else { here }
    :sweep(swept, at) => if swept == cargo and at == peg and not is_hers { 0 } else { here }
    :hang(chamber, to) => {
      from = hung.get(chamber) else return here
      if from == to or (peg != from and peg != to) { return here }
      is_swap = any _, taken in hung { taken == to }
      if is_swap {
        return pile(before, cargo, if peg == to { from } else { to })
      }

      if peg == to { here + pile(before, cargo, from) } else { 0 }
    }
    else => here
  }
}

// Each change is made in turn, up to the first that's refused.
pub spec fn in_turn(current: Home, changes: [Change]) -> (Home, Refusal?) {
  first = changes.first() else return (current, none)
  (changed, refusal) = attempt(current, first)
  if refusal is none { in_turn(changed, changes[1..]) } else { (current, refusal) }
}

// `Home.apply`, in a form that a claim can call.
fn attempt(take current: Home, change: Change) -> (Home, Refusal?) {
  current.apply(change) catch refusal { return (current, refusal) }
  (current, none)
}

// The lights go out if this holds, and stay on if it doesn't. A night adds at most 12 seeds and 6
// tufts.
pub spec fn can_count_another_night(dusk: Home) -> Bool {
  dusk.nights < 72_057_594_037_927_936
    and dusk.seeds.served + dusk.bedding.served + 18 <= Int.max_value()
}

// Nothing happens between dusk and the first beat, except that the dish and the rack are filled,
// and she's lifted into the cage if she's cut off from it.
pub spec fn begins_from(played: Night, dusk: Home) -> Bool {
  (first, lay_at) = (played.trail.beats[0], dusk.sleeping_at())
  played.trail.hamster == dusk.hamster
    and first.at == (if is_joined_to_cage(dusk.plan, lay_at) { lay_at } else { dusk.plan.cage() })
    and identical(played.trail.plan, dusk.plan)
    and identical(played.evening.outlook, Outlook {
      hamster: dusk.hamster,
      plan: dusk.plan,
      traces: dusk.traces,
    })
    and is_topped_up(dusk.seeds, first.seeds, full_dish)
    and is_topped_up(dusk.bedding, first.bedding, night.full_nest)
}

spec fn is_topped_up(before: Stock, after: Stock, level: Int) -> Bool {
  after.dish == max(before.dish, level)
    and identical(after.piles, before.piles)
    and after.cheeks == before.cheeks
    and after.eaten == before.eaten
}

// Nothing happens between the last beat and the morning.
pub spec fn leads_to(played: Night, dawn: Home) -> Bool {
  last = played.trail.now()
  identical(dawn.seeds, last.seeds)
    and identical(dawn.bedding, last.bedding)
    and identical(dawn.traces, played.traces_at_dawn())
    and dawn.sleeping_at() == last.at
}
