import ./choice { Outlook, Traces }
import ./helpers
import ./night { Evening, Night }
import ./parts { Chamber }
import ./stock { Stock }
import ./tastes { Hamster }
import ./weather { Weekday }

// What a unit of darkness, draft, traffic, distance from the dish, distance from her bed, scent,
// droppings and sand is worth.
fn usual_weights(role: Role) -> List<Int> {
  match role {
    :bed => [2, -2, -2, 1, 0, 3, -2, -3]
    :pantry => [2, -1, -1, -1, -2, 3, -2, -3]
    :toilet => [0, 1, -1, 0, 2, 3, -1, 4]
  }
}

// Which of those counts double.
table doubled(hamster: Hamster) -> Int? {
  :pepper             => 0
  :duchess            => 1
  :pip                => 2
  :waffles            => 5
  :biscuit or :clover => none
}

fn plain_points(last: Night, role: Role, chamber: Chamber) -> List<Int> {
  Outlook { hamster, plan, traces, weekday } = last.evening.outlook
  room = survey.room(plan, chamber, weekday?.weather else :calm)
  felt = [Chamber.cage, last.choice.bed].map(other => {
    tubes = helpers.count_by_rounds(plan, room.peg, plan.chambers[other], :narrow)
    min(tubes else panic("both rooms can be reached"), 6)
  })

  amounts: List<Int> = [
    room.darkness,
    room.draft,
    room.traffic,
    felt[0],
    felt[1],
    if traces.scents.get(role) == chamber { 1 } else { 0 },
    Int(traces.droppings.get(chamber) else 0),
    if chamber == :sand { 1 } else { 0 },
  ]
  List.filled_by(
    amounts.size,
    i => amounts[i] * usual_weights(role)[i] * (if doubled(hamster) == i { 2 } else { 1 }),
  )
}

test "each column of a rating is as plain sums say, for every hamster and role" (
  seed: u32,
  hamster: Hamster,
  traces: Traces,
  role: Role,
  weekday: Weekday?,
  potty: Chamber?,
) {
  outlook = Outlook { hamster, plan: helpers.tangle_with_potty(seed, potty), traces, weekday }
  is_trained = survey.reachable(outlook.plan).any(room => room == potty)
  last = Night(Evening { outlook, seeds: Stock(), bedding: Stock() })
  for rating in ratings(outlook, role) {
    chamber = Chamber.all.first_where(each => each.title == rating.room) else panic("no such room")
    columns: List<Int> = [
      rating.darkness,
      rating.draft,
      rating.traffic,
      rating.from_dish,
      rating.from_bed,
      rating.scent,
      rating.droppings,
      rating.sand,
    ]
    expect columns == plain_points(last, role, chamber) and rating.total == columns.sum()

    // She picks her bedroom, then her toilet, then her pantry, but a potty comes before them all.
    note = if is_trained and role == :toilet {
      if chamber == potty { "Her choice, for the potty" } else { "" }
    } else if last.choice.of(role) == chamber {
      "Her choice"
    } else if is_trained and chamber == potty {
      "Already her toilet"
    } else if role != :bed and chamber == last.choice.bed {
      "Already her bedroom"
    } else if role == :pantry and chamber == last.choice.toilet {
      "Already her toilet"
    } else {
      ""
    }

    expect rating.note == note
  }
}
