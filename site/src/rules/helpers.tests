import random
import ./grid { Gap, Peg }
import ./home { Home }
import ./night { Night }
import ./parts { Bore, Chamber }
import ./plan { Plan }
import ./stock { Stock }
import ./tastes { Role }
import ./wishes { Wish }

// The peg with a name such as "B3".
pub fn peg(name: Str) -> Peg {
  grid.pegs.first_where(each => each.name() == name) else panic("there's no such peg")
}

pub fn gap(from: Str, to: Str) -> Gap {
  Gap.between(peg(from), peg(to)) else panic("those pegs aren't neighbors")
}

// Each pile's peg and size, such as "B3 6".
pub fn piles(stock: Stock) -> List<Text> {
  stock.piles.map((where_at, count) => "{where_at.name()} {count}").sorted()
}

pub fn last_night(current: Home) -> Night { current.replay() else panic("no night has passed") }

// What the page says under a wish, which is nothing if last night met it.
pub fn detail(current: Home, wish: Wish) -> Text {
  last = last_night(current)
  if wish.is_met(current, last) { "" } else { wish.why_missed(current, last) }
}

pub fn sign_detail(current: Home, role: Role) -> Text {
  detail(current, wishes.for_sign(current, role))
}

// The tower gets the blanket and the dark peg at E1, with wide tubes all the way there. After one
// night we agree, and she has five seeds in the hut at B1.
pub fn pleased_biscuit() -> Home {
  var built = Home(:biscuit)
  expect built.apply_all([
    :hang(:tower, peg("E1")),
    :cover(:tower, true),
    :hang(:carton, peg("B3")),
    :lay(gap("D1", "D2"), :wide),
    :lay(gap("D1", "E1"), :wide),
  ]) is none
  built.lights_out()
  built
}

pub fn monday_morning() -> Home {
  var built = pleased_biscuit()
  built.start_week()
  built
}

pub fn scoop_and_play(edit built: Home) {
  for chamber in built.traces.droppings.keys() { built.apply(:scoop(chamber)) }
  built.lights_out()
}

// A random plan. They range from a few loose tubes to a full mesh, with any mix of the two bores.
pub fn tangle(seed: u32) -> Plan {
  var dice = random.new(seed)
  var home = Plan(grid.pegs[dice.below(grid.pegs.size)])
  for chamber in Chamber.all {
    if home.hang(chamber, grid.pegs[dice.below(grid.pegs.size)]) {
      home.set_covered(chamber, dice.below(5) == 0)
    }
  }

  (tube_percent, wide_percent) = (20 + dice.below(81), dice.below(101))
  for each in grid.gaps {
    if dice.below(100) >= tube_percent { continue }
    home.lay_tube(each, if dice.below(100) < wide_percent { :wide } else { :narrow })
  }

  home
}

// A random plan, with the potty in that room if it's on the board.
pub fn tangle_with_potty(seed: u32, room: Chamber?) -> Plan {
  var home = tangle(seed)
  if room is some(chamber) and home.chambers.has(chamber) { home.set_potty(chamber) }
  home
}

// The plain way to count: spread one tube further from the goal in each round.
pub fn count_by_rounds(home: Plan, start: Peg, goal: Peg, needed: Bore) -> Int? {
  var reached: List<Peg> = [goal]
  for round in 0..grid.pegs.size {
    if reached.has(start) { return round }
    var further = copy reached
    for gap, bore in home.tubes {
      is_touched = reached.has(gap.from) or reached.has(gap.to)
      if is_touched and (bore == :wide or bore == needed) { further.extend([gap.from, gap.to]) }
    }

    reached = grid.pegs.filter(each => further.has(each))
  }

  none
}
