// What the claims in night.stet about moving house and hunger mean. None of this runs, and it
// mustn't be merged with the code that it checks.
import ./choice { Choice, Outlook }
import ./grid { Peg }
import ./night { Evening, Night }
import ./plan { Plan }
import ./routes { are_joined, is_joined_to_cage }
import ./stock { Place, Stock }
import ./tastes { Role }
import ./trail { Beat, Cargo, Trail }

// If wide tubes join her old nest or hoard to her new one, all of it is there at dawn, but for the
// four seeds of her midnight snack, or up to seven in a week.
pub spec fn has_moved_house(played: Night) -> Bool {
  (dusk, dawn) = (played.evening, played.trail.now())
  snack = if dusk.outlook.weekday is none { 4 } else { 7 }
  has_moved_nest(dusk, played.choice, dawn) and has_moved_hoard(dusk, played.choice, dawn, snack)
}

pub spec fn has_moved_nest(dusk: Evening, chosen: Choice, now: Beat) -> Bool {
  (home, old_nest) = (dusk.outlook.plan, scented(dusk.outlook, :bed))
  has_moved(home, dusk.bedding, now.bedding, old_nest, home.chambers[chosen.bed], 0)
}

pub spec fn has_moved_hoard(dusk: Evening, chosen: Choice, now: Beat, eaten: Int) -> Bool {
  (home, old_hoard) = (dusk.outlook.plan, scented(dusk.outlook, :pantry))
  has_moved(home, dusk.seeds, now.seeds, old_hoard, home.chambers[chosen.pantry], eaten)
}

// She eats seven seeds, or else at dawn there's none left that she can reach.
pub spec fn has_eaten_all_she_can(played: Night) -> Bool {
  (dusk, dawn) = (played.evening, played.trail.now().seeds)
  eaten = dawn.eaten - dusk.seeds.eaten
  eaten >= 7
    or (dawn.dish == 0 and dawn.cheeks == 0 and has_no_pile_in_reach(dusk.outlook.plan, dawn))
}

pub spec fn has_no_pile_in_reach(home: Plan, seeds: Stock) -> Bool {
  every peg: Peg {
    if is_joined_to_cage(home, peg) { seeds.at(:pile(peg)) == 0 }
  }
}

pub spec fn has_not_dined(before: Beat, after: Beat) -> Bool {
  after.seeds.dish == before.seeds.dish and after.seeds.eaten == before.seeds.eaten
}

pub spec fn is_fed_or_out_of_piles(steps: Trail) -> Bool {
  steps.now().seeds.eaten - steps.beats[0].seeds.eaten >= 7
    or has_no_pile_in_reach(steps.plan, steps.now().seeds)
}

// The dish is left alone, and no pile grows. Outside a week only her hoard shrinks, by up to four.
// In a week, any pile may, by up to seven.
pub spec fn has_snacked(before: Stock, after: Stock, hoard: Peg, is_in_week: Bool) -> Bool {
  after.dish == before.dish and every peg: Peg {
    most = if is_in_week { 7 } else if peg == hoard { 4 } else { 0 }
    0 <= before.at(:pile(peg)) - after.at(:pile(peg)) <= most
  }
}

pub spec fn scented(outlook: Outlook, role: Role) -> Peg? {
  outlook.plan.chambers.get(try outlook.traces.scents.get(role))
}

// If wide tubes join two places, nothing is left at the one, and all of it is at the other.
pub spec fn has_moved(
  home: Plan,
  before: Stock,
  after: Stock,
  from: Peg?,
  to: Peg,
  eaten: Int,
) -> Bool {
  peg = from else return true
  if peg == to or not are_joined(home, peg, to, :wide) { return true }
  after.at(:pile(peg)) == 0
    and after.at(:pile(to)) >= before.at(:pile(to)) + before.at(:pile(peg)) - eaten
}

// If she sets out with empty cheeks she ends with them, and has touched only this kind of cargo.
pub spec fn is_errand(before: Beat, after: Beat, cargo: Cargo) -> Bool {
  other: Cargo = if cargo == :seeds { :bedding } else { :seeds }
  if before.load() == 0 {
    after.load() == 0 and identical(after.stock(other), before.stock(other))
  }
}

// She drops nothing where wide tubes lead to the goal, and what she takes from such a place
// arrives.
pub spec fn has_delivered(
  home: Plan,
  was: Stock,
  now: Stock,
  wanted: Int,
  from: Place,
  goal: Peg,
) -> Bool {
  now.at(:pile(goal)) >= was.at(:pile(goal)) and every peg: Peg {
    if peg != goal and are_joined(home, peg, goal, :wide) {
      taken = if from == :pile(peg) { min(max(wanted, 0), was.at(from)) } else { 0 }
      now.at(:pile(peg)) == was.at(:pile(peg)) - taken
        and (from != :pile(peg) or now.at(:pile(goal)) == was.at(:pile(goal)) + taken)
    }
  }
}

// She drops nothing that she isn't carrying, and nothing where wide tubes lead to her goal. If they
// do from where she set out, she drops nothing at all.
pub spec fn drops_only_if_she_must(home: Plan, before: Beat, after: Beat, goal: Peg) -> Bool {
  every cargo: Cargo {
    (was, now) = (before.stock(cargo), after.stock(cargo))
    if was.cheeks == 0 or are_joined(home, before.at, goal, :wide) {
      identical(now, was)
    } else {
      every peg: Peg {
        if are_joined(home, peg, goal, :wide) { now.at(:pile(peg)) == was.at(:pile(peg)) }
      }
    }
  }
}

// She takes at least seven seeds from the dish, or all of them. So if it isn't empty, and the piles
// in reach are, she has eaten seven.
pub proof fn is_fed_or_out_of_seeds(steps: Trail) {
  spec dusk = steps.beats[0].seeds
  spec now = steps.now().seeds

  require now.cheeks == 0 and now.dish <= max(dusk.dish - 7, 0)
  require has_no_pile_in_reach(steps.plan, now)

  claim now.dish == 0 or now.eaten - dusk.eaten >= 7

  prove every peg, count in now.piles {
    not is_joined_to_cage(steps.plan, peg) and dusk.piles.get(peg) == count
  }

  stock.has_no_more_in_piles(now.piles, dusk.piles)
}

pub proof fn hoard_outlasts_snack(
  dusk: Evening,
  chosen: Choice,
  before: Beat,
  after: Beat,
  is_in_week: Bool,
) {
  require dusk.outlook.plan.chambers.has(chosen.pantry) and has_moved_hoard(dusk, chosen, before, 0)
  require has_snacked(
    before.seeds,
    after.seeds,
    dusk.outlook.plan.chambers[chosen.pantry],
    is_in_week,
  )
  claim has_moved_hoard(dusk, chosen, after, if is_in_week { 7 } else { 4 })
}
