// Finding the way through the tubes.
import ./grid { Peg }
import ./parts { Bore }
import ./plan { Plan }

// How many tubes lie between each peg and a goal. A peg that's cut off from it is left out.
pub type Distances = Map<Peg, Int>

// Whether a tube joins two pegs, and is at least as wide as `needed`.
pub fn is_open(home: Plan, a: Peg, b: Peg, needed: Bore) -> Bool {
  home.tube_between(a, b) is some(bore) and (bore == :wide or needed == :narrow)
}

// Whether a hamster with empty cheeks could crawl along these pegs, in order.
pub spec fn is_route(home: Plan, route: [Peg]) -> Bool {
  route.size > 0
    and every i in 1..route.size { home.tube_between(route[i - 1], route[i]) is not none }
}

// No tube leads out of the pegs that have been reached.
pub spec fn is_complete(home: Plan, reached: Distances) -> Bool {
  every gap, _ in home.tubes { reached.has(gap.from) == reached.has(gap.to) }
}

pub fn distances(home: Plan, goal: Peg, needed: Bore = :narrow) -> Distances {
  claim result.has(goal)
  claim every peg, count in result { count >= 0 and (count == 0) == (peg == goal) }
  claim if needed == :narrow { is_complete(home, result) }

  var steps = Map<Peg, Int>()
  steps[goal] = 0
  while nearest_unreached(home, steps, needed) is some((peg, count)) { steps[peg] = count }

  steps
}

// Of the pegs that are one tube beyond those reached so far, the closest to the goal.
fn nearest_unreached(home: Plan, steps: Distances, needed: Bore) -> (Peg, Int)? {
  claim if result is none and needed == :narrow { is_complete(home, steps) }
  claim if result is some((peg, count)) {
    not steps.has(peg) and any _, before in steps { count == before + 1 }
  }

  var nearest: (Peg, Int)? = none
  for gap, bore in home.tubes {
    if bore == :narrow and needed == :wide { continue }
    (peg, count) = match (steps.get(gap.from), steps.get(gap.to)) {
      (some(before), none) => (gap.to, before + 1)
      (none, some(before)) => (gap.from, before + 1)
      else => continue
    }

    if nearest is some((_, least)) and least <= count { continue }
    nearest = (peg, count)
  }

  nearest
}

// The pegs to crawl through on a shortest way, leaving out the start. It's none if there's no way.
pub fn shortest(home: Plan, start: Peg, goal: Peg, needed: Bore = :narrow) -> List<Peg>? {
  claim if result is some(route) { (route.last() else start) == goal }

  steps = distances(home, goal, needed)
  var route = List<Peg>(), at = start
  for left in reverse 0..try steps.get(start) {
    next =
      at.neighbors().first_where(peg => steps.get(peg) == left and is_open(home, at, peg, needed))
    at = next else panic("each peg was reached from a nearer one")
    route.push(at)
  }

  route
}

// Wherever a route leads from a peg that was reached, its end was reached too.
pub proof fn reaches_end(home: Plan, reached: Distances, route: [Peg]) {
  require is_complete(home, reached) and is_route(home, route) and reached.has(route[0])
  claim reached.has(route[route.size - 1])

  if route.size > 1 { reaches_end(home, reached, route[..route.size - 1]) }
}
