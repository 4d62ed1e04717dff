import ./helpers
import ./sketch

fn outlook(drawing: Str, hamster: Hamster = :biscuit) -> Outlook {
  Outlook { hamster, plan: sketch.read(drawing) }
}

fn score_of(seen: Outlook, role: Role, chamber: Chamber) -> Int {
  seen.score(role, seen.room(chamber), seen.choose().bed)
}

const street = """
  T . . . .
  #
  +=C=+=+=S
    # #
  . H B . .
  """

test "she sleeps in the dark, hoards near her bed, and goes in the sand" {
  seen = outlook(street)
  expect seen.choose() == Choice { bed: :hut, pantry: :carton, toilet: :sand }

  // The hut has darkness 6 and draft 2, and is one tube from the dish.
  expect score_of(seen, :bed, :hut) == 2 * 6 - 2 * 2 + 1

  // The box has darkness 6 and draft 3, and is two tubes from the dish and three from the hut.
  expect score_of(seen, :pantry, :carton) == 2 * 6 - 3 - 2 - 2 * 3

  // The sand bath has draft 3, and is four tubes from the hut.
  expect score_of(seen, :toilet, :sand) == 3 + 2 * 4 + 4
}

test "what a hamster is fussy about counts double" {
  expect score_of(outlook(street, :pepper), :bed, :hut) == 4 * 6 - 2 * 2 + 1
}

test "her scent keeps her in a room that's nearly as good, until droppings drive her out" {
  var seen = outlook(street)
  seen.traces.scents[:bed] = :carton
  expect seen.choose().bed == :carton
  seen.traces.droppings[:carton] = 2
  expect seen.choose().bed == :hut
}

test "only a home of one room has the bed and the toilet together" {
  expect outlook("C . H").choose() == Choice { bed: :cage, pantry: :cage, toilet: :cage }
  expect outlook("C-+-H").choose() == Choice { bed: :hut, pantry: :hut, toilet: :cage }
}

fn choice_with_potty(drawing: Str, room: Chamber) -> Choice {
  var seen = outlook(drawing)
  seen.plan.set_potty(room)
  seen.choose()
}

test "a potty in her favorite bedroom sends her to the next best, if there's any other room" {
  // With her bed in the box, the sand bath scores −9 as a pantry, and the tower −11.
  expect choice_with_potty(street, :hut) == Choice { bed: :carton, pantry: :sand, toilet: :hut }
  expect choice_with_potty("C-+-H", :hut) == Choice { bed: :cage, pantry: :cage, toilet: :hut }
  expect choice_with_potty("C-+-H", :cage) == Choice { bed: :hut, pantry: :hut, toilet: :cage }
  expect choice_with_potty("C . H", :cage) == Choice { bed: :cage, pantry: :cage, toilet: :cage }
}

test "she takes the potty's room, and then the best that's left, of those she can reach" (
  seed: u32,
  hamster: Hamster,
  traces: Traces,
  weekday: Weekday?,
  potty: Chamber?,
) {
  seen = Outlook { hamster, plan: helpers.tangle_with_potty(seed, potty), traces, weekday }
  chosen = seen.choose()
  var left = Chamber.all.filter(chamber => {
    peg = seen.plan.chambers.get(chamber) else return false
    routes.shortest(seen.plan, seen.plan.cage(), peg) is not none
  })

  var roles: List<Role> = [:bed, :toilet, :pantry]
  if potty is some(room) and left.has(room) {
    expect chosen.toilet == room
    left.retain(other => other != room)
    roles = [:bed, :pantry]
  }

  for role in roles {
    pick = chosen.of(role)
    expect if left.is_empty() { pick == chosen.bed } else { left.has(pick) }
    expect left.all(other => score_of(seen, role, other) <= score_of(seen, role, pick))

    // A tie goes to the chamber that's listed first.
    first_best =
      left.first_where(other => score_of(seen, role, other) == score_of(seen, role, pick))
    expect left.is_empty() or first_best == pick
    left.retain(other => other != pick)
  }
}
