// Finding the way through the tubes.
import ./grid { Peg }
import ./parts { Bore }
import ./plan { Plan }

// How many tubes lie between each peg and a goal. A peg that's cut off from it is left out.
pub type Distances = Map<Peg, Size>

// Whether a tube joins two pegs, and is at least as wide as `needed`.
pub fn is_open(home: Plan, a: Peg, b: Peg, needed: Bore) -> Bool {
  home.tube_between(a, b) is some(bore) and (bore == :wide or needed == :narrow)
}

// Whether a hamster with empty cheeks could crawl along these pegs, in order.
pub spec fn is_route(home: Plan, route: [Peg]) -> Bool {
  route.size > 0
    and every i in 1..route.size { home.tube_between(route[i - 1], route[i]) is not none }
}

// No tube that's as wide as `needed` leads out of the pegs that have been reached.
pub spec fn is_complete(home: Plan, reached: Distances, needed: Bore) -> Bool {
  every gap, bore in home.tubes {
    if bore == :wide or needed == :narrow { reached.has(gap.from) == reached.has(gap.to) }
  }
}

// Tubes join two pegs if whatever takes in one of them, and is complete, takes in the other.
pub spec fn are_joined(home: Plan, a: Peg, b: Peg, needed: Bore) -> Bool {
  every reached: Distances {
    if is_complete(home, reached, needed) { reached.has(a) == reached.has(b) }
  }
}

pub spec fn is_joined_to_cage(home: Plan, peg: Peg) -> Bool {
  are_joined(home, peg, home.cage(), :narrow)
}

// From each peg but the goal, a tube leads to one that's a step nearer.
pub spec fn leads_down(home: Plan, steps: Distances, needed: Bore) -> Bool {
  every peg, count in steps {
    count == 0 or any next, left in steps { left + 1 == count and is_open(home, peg, next, needed) }
  }
}

pub fn distances(home: Plan, goal: Peg, needed: Bore = :narrow) -> Distances {
  claim never panics
  claim terminates
  claim result.has(goal)
  claim every peg, count in result {
    0 <= count < grid.pegs.size and (count == 0) == (peg == goal)
  }

  claim leads_down(home, result, needed)
  claim every peg, _ in result { are_joined(home, peg, goal, :narrow) }
  claim is_complete(home, result, needed)

  var steps = Map<Peg, Size>()
  steps[goal] = 0
  while nearest_unreached(home, steps, needed) is some((peg, count)) {
    invariant every _, counted in steps { 0 <= counted < steps.size }
    invariant steps.size <= grid.pegs.size
    invariant leads_down(home, steps, needed)
    invariant every reached, _ in steps { are_joined(home, reached, goal, :narrow) }
    decreases grid.pegs.size - steps.size

    steps[peg] = count
    proof has_few_pegs(steps)
  }

  steps
}

// Of the pegs that are one tube beyond those reached so far, the closest to the goal.
fn nearest_unreached(home: Plan, steps: Distances, needed: Bore) -> (Peg, Int)? {
  proved require every _, count in steps { count < grid.pegs.size }
  claim never panics
  claim if result is none { is_complete(home, steps, needed) }
  claim if result is some((peg, count)) {
    not steps.has(peg)
      and any next, left in steps { left + 1 == count and is_open(home, peg, next, needed) }
  }

  var nearest: (Peg, Int)? = none
  for gap, bore in home.tubes {
    if bore == :narrow and needed == :wide { continue }
    (peg, count) = match (steps.get(gap.from), steps.get(gap.to)) {
      (some(before), none) => (gap.to, before + 1)
      (none, some(before)) => (gap.from, before + 1)
      else => continue
    }

    if nearest is some((_, least)) and least <= count { continue }
    nearest = (peg, count)
  }

  nearest
}

pub spec fn is_open_all_along(home: Plan, start: Peg, route: [Peg], needed: Bore) -> Bool {
  every i in 0..route.size {
    is_open(home, if i == 0 { start } else { route[i - 1] }, route[i], needed)
  }
}

// The pegs to crawl through on a shortest way, leaving out the start. It's none if there's no way.
pub fn shortest(home: Plan, start: Peg, goal: Peg, needed: Bore = :narrow) -> List<Peg>? {
  claim never panics
  claim terminates
  claim if needed == :narrow {
    (result is not none) == are_joined(home, start, goal, :narrow)
  }

  claim if are_joined(home, start, goal, needed) { result is not none }
  claim if result is some(route) { (route.last() else start) == goal }
  claim if result is some(route) { is_open_all_along(home, start, route, needed) }

  steps = distances(home, goal, needed)
  var route = List<Peg>(), at = start
  for left in reverse 0..try steps.get(start) {
    invariant steps.get(at) == left and at == (route.last() else start)
    invariant is_open_all_along(home, start, route, needed)

    at = step_toward(home, steps, at, needed)
    route.push(at)
  }

  route
}

fn step_toward(home: Plan, steps: Distances, at: Peg, needed: Bore) -> Peg {
  proved require leads_down(home, steps, needed) and (steps.get(at) else 0) > 0
  claim never panics
  claim steps.get(result) == steps[at] - 1 and is_open(home, at, result, needed)

  left = steps[at] - 1
  at.neighbors().first_where(peg => steps.get(peg) == left and is_open(home, at, peg, needed))
    else panic("each peg was reached from a nearer one")
}

// Wherever a route leads from a peg that was reached, its end was reached too.
pub proof fn reaches_end(home: Plan, reached: Distances, route: [Peg]) {
  require is_complete(home, reached, :narrow) and is_route(home, route) and reached.has(route[0])
  claim reached.has(route[route.size - 1])

  if route.size > 1 { reaches_end(home, reached, route[..route.size - 1]) }
}

proof fn has_few_pegs(steps: Distances) {
  claim steps.size <= grid.pegs.size

  pigeonhole_in_range(steps.keys(), peg => peg.row * grid.columns + peg.column, 0, grid.pegs.size)
}
