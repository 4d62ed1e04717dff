import ./grid { Gap }
import ./helpers { count_by_rounds, peg }
import ./sketch

const ring = """
  C-H . T
  # #
  +=+
  """

fn names(route: List<Peg>?) -> Text? { route.map(pegs => pegs.map(each => each.name()).join(" ")) }

test "the shortest way takes a narrow tube, unless a wide one is needed" {
  home = sketch.read(ring)
  expect names(shortest(home, peg("A1"), peg("B1"))) == "B1"
  expect names(shortest(home, peg("A1"), peg("B1"), needed: :wide)) == "A2 B2 B1"
}

test "there's no way to a chamber that isn't joined, and an empty one to where you are" {
  home = sketch.read(ring)
  expect shortest(home, peg("A1"), peg("D1")) is none
  expect names(shortest(home, peg("D1"), peg("D1"))) == ""
}

test "a route is as short as a plain search says" (seed: u32, start: Peg, goal: Peg, needed: Bore) {
  home = helpers.tangle(seed)
  route = shortest(home, start, goal, needed)
  expect route.map(pegs => Int(pegs.size)) == count_by_rounds(home, start, goal, needed)

  var at = start
  for next in route else return {
    expect home.tubes[Gap.between(at, next) else panic("it jumped")] is :wide or needed == :narrow
    at = next
  }

  expect at == goal
}
