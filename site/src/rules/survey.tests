import ./helpers
import ./sketch
import ./weather { Weekday }

const example = """
  T . . . . N
  |
  C=H=W . . .
    |
  . B-L . . .

  . . . . . S
  """

fn levels(home: Plan, chamber: Chamber, sky: Weather = :calm) -> (Int, Int, Int) {
  found = room(home, chamber, sky)
  (found.darkness, found.draft, found.traffic)
}

test "only the chambers that are joined to the cage are reachable" {
  expect reachable(sketch.read(example)) == [:cage, :tower, :hut, :carton, :loft, :wheel]
  expect reachable(sketch.read("C . H")) == [:cage]
}

test "darkness, draft and traffic are as worked out by hand" {
  home = sketch.read(example)
  expect levels(home, :tower) == (0, 0, 0)

  // The hut has two wide tubes, is next to the wheel, and is on the way to three chambers.
  expect levels(home, :hut) == (5 + 1, 1 + 2, 3 * 2 + 3)

  // The box is next to the loft, and on the way to it.
  expect levels(home, :carton) == (4 + 1, 2 + 2, 2)

  // The sand bath is right by the door, and nobody can get to it.
  expect levels(home, :sand) == (1 + 4, 1 + 4, 0)
  expect levels(home, :cage) == (1, 4 + 1, top_level)
}

test "a draft stops at the top of the scale" {
  // The loft leaks 5, and is one peg from the door, which adds 3. Each wide tube adds 1.
  home = sketch.read("C\n\n\n\n\n\n. . . +=L")
  expect room(home, :loft, :calm).draft == 9
  expect room(sketch.read("C\n\n\n\n\n        #\n. . . +=L=+"), :loft, :calm).draft == top_level
}

test "a blanket darkens a chamber, up to the top of the scale" {
  var home = sketch.read(example)
  home.set_covered(:tower, true)
  home.set_covered(:coconut, true)
  expect room(home, :tower, :calm).darkness == 4
    and room(home, :coconut, :calm).darkness == top_level
}

test "weather is added before a measure is kept within 0 to 10" {
  var home = sketch.read(example)
  home.set_covered(:coconut, true)

  // The coconut's walls, its peg and its blanket add up to 12.
  expect room(home, :coconut, :hall_light).darkness == 7
  expect levels(home, :tower, sky: :full_moon) == (0, 0, 0)
  expect levels(home, :wheel, sky: :storm).1 == 9 and levels(home, :loft, sky: :window_open).1 == 10
}

// What a night adds to darkness, draft and traffic at a peg such as "B3".
table forecast(weekday: Weekday, letter: u8, digit: u8) -> (Int, Int, Int) {
  :monday   | _         | '1'..='2' => (-5, 0, 0)
  :tuesday  | 'D'..='F' | _         => (0, 5, 0)
  :thursday | _         | '3'..='4' => (0, 0, 5)
  :friday   | 'A'..='C' | _         => (0, 5, 0)
  :saturday | 'D'..='F' | _         => (-5, 0, 0)
  :sunday   | _         | '1'..='2' => (0, 5, 0)
  _         | _         | _         => (0, 0, 0)
}

test "each night changes just its own measure, in just its own half of the board" (seed: u32) {
  home = helpers.tangle(seed)
  for weekday in Weekday.all {
    for chamber, peg in home.chambers {
      (dark, drafty, busy) = forecast(weekday, peg.name()[0], peg.name()[1])
      calm = room(home, chamber, :calm)
      expect levels(home, chamber, sky: weekday.weather)
        == (
          (darkness(home, chamber, peg) + dark).clamp(0, 10),
          min(calm.draft + drafty, 10),
          min(calm.traffic + busy, 10),
        )
    }
  }
}
