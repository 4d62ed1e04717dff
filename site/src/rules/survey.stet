// What it's like in each chamber. The window at the top left lets in light, and the door at the
// bottom right lets in a draft.
import ./grid { Peg }
import ./parts { Chamber }
import ./plan { Plan }
import ./routes { Distances }
import ./weather { Weather }

pub const top_level = 10

const blanket_shade = 4
const loft_draft = 2
const wheel_rattle = 3
const passing_traffic = 2

pub type Level = Int where 0 <= it <= top_level

pub data Room {
  key chamber: Chamber,
  peg: Peg,
  darkness: Level,
  draft: Level,
  traffic: Level,
  distances: Distances,
}

// The chambers that can be reached from the cage, which is always one of them.
pub fn reachable(home: Plan) -> List<Chamber> {
  claim never panics
  claim result.has(:cage)
  claim every chamber: Chamber {
    result.has(chamber)
      == (home.chambers.get(chamber) is some(peg) and routes.is_joined_to_cage(home, peg))
  }

  claim every chamber, peg in home.chambers {
    result.has(chamber) == routes.distances(home, home.cage()).has(peg)
  }

  from_cage = routes.distances(home, home.cage())
  Chamber.all.filter(chamber => home.chambers.get(chamber) is some(peg) and from_cage.has(peg))
}

pub fn room(home: Plan, chamber: Chamber, sky: Weather) -> Room {
  require home.chambers.has(chamber)
  claim never panics

  peg = home.chambers[chamber]
  distances = routes.distances(home, peg)
  Room {
    chamber,
    peg,
    darkness: on_scale(darkness(home, chamber, peg) + sky.adds(:darkness, peg)),
    draft: on_scale(draft(home, chamber, peg) + sky.adds(:draft, peg)),
    traffic: on_scale(traffic(home, chamber, peg, distances) + sky.adds(:traffic, peg)),
    distances,
  }
}

fn on_scale(measure: Int) -> Level { measure.clamp(0, top_level) }

// How far the window's light has faded at a peg, from 0 to 4.
pub fn gloom(peg: Peg) -> Int { (peg.column + peg.row) / 2 }

// How strongly the door's draft blows at a peg, from 0 to 4.
pub fn breeze(peg: Peg) -> Int {
  from_door = (grid.columns - 1 - peg.column) + (grid.rows - 1 - peg.row)
  max(4 - from_door, 0)
}

fn darkness(home: Plan, chamber: Chamber, peg: Peg) -> Int {
  chamber.shade + gloom(peg) + (if home.covered.has(chamber) { blanket_shade } else { 0 })
}

fn draft(home: Plan, chamber: Chamber, peg: Peg) -> Int {
  wide_mouths = home.tubes_at(peg).count(bore => bore == :wide)
  from_loft = if is_next_to(home, peg, :loft) { loft_draft } else { 0 }
  chamber.leak + breeze(peg) + wide_mouths + from_loft
}

// A chamber is busier for each other one that it's on a shortest way to, starting from the cage.
fn traffic(home: Plan, chamber: Chamber, peg: Peg, from_here: Distances) -> Int {
  from_cage = routes.distances(home, home.cage())
  beyond = home.chambers.count((_, other) => {
    (some(first), some(rest)) = (from_cage.get(peg), from_here.get(other)) else return false
    other != peg and from_cage.get(other) == first + rest
  })

  from_wheel = if is_next_to(home, peg, :wheel) { wheel_rattle } else { 0 }
  chamber.bustle + passing_traffic * beyond + from_wheel
}

fn is_next_to(home: Plan, peg: Peg, chamber: Chamber) -> Bool {
  home.chambers.get(chamber) is some(other) and home.tube_between(peg, other) is not none
}
