// The cleaning that can be done without upsetting her, or losing her scent.
import ./diary
import ./grid { Peg }
import ./home { Change, Home }
import ./trail { Cargo }

pub data Chore { key label: Text, verb: Text, change: Change }

pub fn due(current: Home) -> List<Chore> {
  var found = List<Chore>()
  for chamber, _ in current.traces.droppings {
    found.push(Chore {
      label: "Droppings in {chamber.phrase()}",
      verb: "Scoop",
      change: :scoop(chamber),
    })
  }

  for peg, count in current.seeds.piles {
    if current.peg_used_as(:pantry) != peg { found.push(sweeping(current, :seeds, peg, count)) }
  }

  for peg, count in current.bedding.piles {
    if current.peg_used_as(:bed) != peg { found.push(sweeping(current, :bedding, peg, count)) }
  }

  found
}

fn sweeping(current: Home, cargo: Cargo, peg: Peg, count: Int) -> Chore {
  label = "{diary.amount(cargo, count)} in {current.plan.phrase_for(peg)}"
  Chore { label, verb: "Sweep", change: :sweep(cargo, peg) }
}
