import ./helpers { peg }

test "seeds go from the dish to the cheeks, to a pile, and are eaten" {
  var seeds = Stock()
  seeds.top_up(12)
  expect seeds.move(6, :dish, :cheeks) == 6
  expect seeds.move(4, :cheeks, :pile(peg("B2"))) == 4
  seeds.eat_from_cheeks()
  expect (seeds.dish, seeds.cheeks, seeds.in_piles(), seeds.eaten) == (6, 0, 4, 2)

  seeds.top_up(12)
  expect (seeds.served, seeds.dish) == (18, 12)
}

test "no more is moved than is there, and an empty pile is gone" {
  var seeds = Stock()
  seeds.top_up(3)
  expect seeds.move(5, :dish, :pile(peg("A1"))) == 3
  expect seeds.move(-1, :pile(peg("A1")), :dish) == 0
  expect seeds.move_all(:pile(peg("A1")), :dish) == 3
  expect seeds.piles.is_empty()
}

test "a saved count that doesn't add up isn't read" {
  expect json.try_decode<Stock>(`{"served":5,"dish":3,"eaten":2}`) is not none
  expect json.try_decode<Stock>(`{"served":5,"dish":4,"eaten":2}`) is none
}
