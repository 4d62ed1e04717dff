import ./helpers { peg }
import ./sketch

fn at_the_dish(drawing: Str) -> Trail {
  var seeds = Stock(), bedding = Stock()
  seeds.top_up(12)
  bedding.top_up(6)
  home = sketch.read(drawing)
  Trail(:biscuit, home, home.cage(), home.cage(), Beat {
    at: home.cage(),
    act: :wake,
    seeds,
    bedding,
  })
}

test "Biscuit fits a narrow tube with two seeds, and not with three" {
  var night = at_the_dish("C-H")
  night.pouch(:seeds, 3, :dish)
  expect not night.crawl(peg("B1")) and night.now().at == peg("A1")
  night.drop(:seeds, 1)
  expect night.crawl(peg("B1")) and night.now().at == peg("B1")

  night.stash(:seeds)
  expect night.now().seeds.at(:pile(peg("A1"))) == 1
  expect night.now().seeds.at(:pile(peg("B1"))) == 2
}

test "full cheeks fit a wide tube, but nobody crosses a gap that has no tube" {
  var night = at_the_dish("C=H T")
  night.pouch(:seeds, 6, :dish)
  expect night.crawl(peg("B1")) and not night.crawl(peg("C1"))
}

test "seeds and bedding count together toward her limit" {
  var night = at_the_dish("C-H")
  night.pouch(:seeds, 2, :dish)
  night.pouch(:bedding, 1, :dish)
  expect not night.crawl(peg("B1"))
  night.drop(:bedding, 1)
  expect night.crawl(peg("B1"))
}

test "she eats no more than there is" {
  var night = at_the_dish("C")
  night.eat(20, :dish)
  expect night.now().act == :eat(12) and night.now().seeds.eaten == 12
}
