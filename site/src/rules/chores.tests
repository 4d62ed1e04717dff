import ./helpers
import ./sketch
import ./tastes { Hamster }

test "a pile that she dropped in a chamber is a chore too" {
  var current = Home.built(:biscuit, sketch.read("C-H"))
  current.lights_out()
  expect due(current).map(chore => chore.label)
    == ["Droppings in the cage", "5 seeds in the cage", "4 tufts of bedding in the cage"]
}

test "doing every chore leaves only her nest, her hoard and her scent" (
  seed: u32,
  hamster: Hamster,
) {
  var current = Home.built(hamster, helpers.tangle(seed))
  for _ in 0..3 { current.lights_out() }
  var cleaned = copy current
  expect cleaned.apply_all(due(current).map(chore => chore.change)) is none

  hoard = current.plan.chambers[current.traces.scents[:pantry]]
  nest = current.plan.chambers[current.traces.scents[:bed]]
  expect cleaned.seeds.in_piles() == current.seeds.at(:pile(hoard))
  expect cleaned.bedding.in_piles() == current.bedding.at(:pile(nest))
  expect cleaned.traces.droppings.is_empty() and cleaned.traces.scents == current.traces.scents
  expect not cleaned.is_upset and due(cleaned).is_empty()
}
