import ./helpers { gap, peg }
import ./sketch

const corner = """
  T-+ .
    |
  . C=H
  """

test "a sketch gives its chambers and tubes" {
  home = sketch.read(corner)
  expect home.cage() == peg("B2") and home.chamber_at(peg("A1")) == :tower
  expect home.chambers.size == 3 and home.tubes.size == 3
  expect home.tube_between(peg("C2"), peg("B2")) == :wide
  expect home.tube_between(peg("B1"), peg("B2")) == :narrow
  expect home.tube_between(peg("A1"), peg("B2")) is none
}

test "a bend is somewhere to stand until its last tube goes" {
  var home = sketch.read(corner)
  home.remove_tube(gap("A1", "B1"))
  expect home.has_floor(peg("B1")) and home.has_floor(peg("A1"))
  home.remove_tube(gap("B1", "B2"))
  expect not home.has_floor(peg("B1"))
}

test "a chamber moves only to a free peg" {
  var home = sketch.read(corner)
  expect not home.hang(:tower, peg("C2"))
  expect home.hang(:tower, peg("B1"))
  expect home.chamber_at(peg("A1")) is none and home.chamber_at(peg("B1")) == :tower
}

test "a blanket comes off with its chamber" {
  var home = sketch.read(corner)
  home.set_covered(:tower, true)
  home.take_down(:tower)
  expect home.covered.is_empty() and not home.chambers.has(:tower)
}
