import ./sketch

const example = """
  T . . . . N
  |
  C=H=W . . .
    |
  . B-L . . .

  . . . . . S
  """

fn levels(home: Plan, chamber: Chamber) -> (Int, Int, Int) {
  found = room(home, chamber)
  (found.darkness, found.draft, found.traffic)
}

test "only the chambers that are joined to the cage are reachable" {
  expect reachable(sketch.read(example)) == [:cage, :tower, :hut, :carton, :loft, :wheel]
  expect reachable(sketch.read("C . H")) == [:cage]
}

test "darkness, draft and traffic are as worked out by hand" {
  home = sketch.read(example)
  expect levels(home, :tower) == (0, 0, 0)

  // The hut has two wide tubes, is next to the wheel, and is on the way to three chambers.
  expect levels(home, :hut) == (5 + 1, 1 + 2, 3 * 2 + 3)

  // The box is next to the loft, and on the way to it.
  expect levels(home, :carton) == (4 + 1, 2 + 2, 2)

  // The sand bath is right by the door, and nobody can get to it.
  expect levels(home, :sand) == (1 + 4, 1 + 4, 0)
  expect levels(home, :cage) == (1, 4 + 1, top_level)
}

test "a draft stops at the top of the scale" {
  // The loft leaks 5, and is one peg from the door, which adds 3. Each wide tube adds 1.
  home = sketch.read("C\n\n\n\n\n\n. . . +=L")
  expect room(home, :loft).draft == 9
  expect room(sketch.read("C\n\n\n\n\n        #\n. . . +=L=+"), :loft).draft == top_level
}

test "a blanket darkens a chamber, up to the top of the scale" {
  var home = sketch.read(example)
  home.set_covered(:tower, true)
  home.set_covered(:coconut, true)
  expect room(home, :tower).darkness == 4 and room(home, :coconut).darkness == top_level
}
