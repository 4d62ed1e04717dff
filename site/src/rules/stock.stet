// Where every seed is. Tufts of bedding are counted in the same way, with the cage's hay rack as
// their dish.
import json { Json }
import ./grid { Peg }

pub type Place = dish | cheeks | pile(Peg)

pub type Stock {
  pub readonly served: Int = 0,
  pub readonly dish: Int = 0,
  pub readonly cheeks: Int = 0,
  pub readonly piles: Map<Peg, Int> = Map(),
  pub readonly eaten: Int = 0,
}
  // Every seed that was ever served is in the dish, a cheek or a pile, or has been eaten.
  claim @served == @dish + @cheeks + @piles.values().sum() + @eaten
  claim @dish >= 0 and @cheeks >= 0 and @eaten >= 0
  claim every _, count in @piles { count > 0 }

pub Stock is Json

pub fn Stock.new() -> Stock { Stock {} }

pub fn Stock.at(self, place: Place) -> Int {
  match place {
    :dish => @dish
    :cheeks => @cheeks
    :pile(peg) => @piles.get(peg) else 0
  }
}

pub fn Stock.in_piles(self) -> Int {
  claim never panics
  claim result == @piles.values().sum() and result >= 0

  @piles.values().sum()
}

// Fills the dish up to a level. It's the only way that anything new comes in.
pub fn Stock.top_up(edit self, level: Size) {
  require @served <= Int.max_value() - level
  claim @dish == max(old @dish, level) and @served == old @served + @dish - old @dish
  claim identical(self, Stock { ..old self, dish: @dish, served: @served })

  added = max(level - @dish, 0)
  @dish += added
  @served += added
}

// Moves as many as there are, up to `wanted`, and returns how many that was.
pub fn Stock.move(edit self, wanted: Int, from: Place, to: Place) -> ignorable Int {
  require from != to
  claim result == min(max(wanted, 0), old @at(from))
  claim @at(from) == old @at(from) - result and @at(to) == old @at(to) + result
  claim every other: Place { other == from or other == to or @at(other) == old @at(other) }
  claim @served == old @served and @eaten == old @eaten

  count = min(max(wanted, 0), @at(from))
  match from {
    :dish => @dish -= count
    :cheeks => @cheeks -= count
    :pile(peg) => add_to_pile(edit @piles, peg, -count)
  }

  match to {
    :dish => @dish += count
    :cheeks => @cheeks += count
    :pile(peg) => add_to_pile(edit @piles, peg, count)
  }

  count
}

pub fn Stock.move_all(edit self, from: Place, to: Place) -> ignorable Int {
  @move(@at(from), from, to)
}

pub fn Stock.eat_from_cheeks(edit self) {
  claim identical(self, Stock { ..old self, cheeks: 0, eaten: old @eaten + old @cheeks })

  @eaten += @cheeks
  @cheeks = 0
}

fn add_to_pile(edit piles: Map<Peg, Int>, peg: Peg, change: Int) {
  count = (piles.get(peg) else 0) + change
  if count == 0 { _ = piles.swap_remove(peg) } else { piles[peg] = count }
}

// If no pile has grown, neither has their total.
pub proof fn has_no_more_in_piles(now: Map<Peg, Int>, was: Map<Peg, Int>) {
  require every _, count in was { count >= 0 }
  require every peg, count in now { was.has(peg) and count <= was[peg] }
  claim now.values().sum() <= was.values().sum()
  decreases now.size

  if now.size > 0 {
    peg = now.keys()[0]
    has_no_more_in_piles(without(now, peg), without(was, peg))
  }
}

fn without(take piles: Map<Peg, Int>, peg: Peg) -> Map<Peg, Int> {
  _ = piles.swap_remove(peg)
  piles
}
