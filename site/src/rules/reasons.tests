import ./choice { Outlook, Traces }
import ./helpers
import ./night { Evening }
import ./stock { Stock }
import ./tastes { Hamster }
import ./weather { Weekday }

// Each reason, with the factor that it's about, and whether it says that the winner has more.
const meanings: List<(Text, Factor, Bool)> = [
  ("is darker", :darkness, true),
  ("is better aired", :draft, true),
  ("is less drafty", :draft, false),
  ("is quieter", :traffic, false),
  ("is further from the dish", :from_dish, true),
  ("is nearer the dish", :from_dish, false),
  ("is further from her bed", :from_bed, true),
  ("is nearer her bed", :from_bed, false),
  ("already smells of her", :scent, true),
  ("is cleaner", :droppings, false),
  ("has sand to dig in", :sand, true),
  ("isn't full of sand", :sand, false),
]

test "every reason that she gives for passing over a room is true" (
  seed: u32,
  hamster: Hamster,
  traces: Traces,
  role: Role,
  weekday: Weekday?,
  potty: Chamber?,
) {
  outlook = Outlook { hamster, plan: helpers.tangle_with_potty(seed, potty), traces, weekday }
  last = Night(Evening { outlook, seeds: Stock(), bedding: Stock() })
  (winner, bed) = (outlook.room(last.choice.of(role)), last.choice.bed)
  rooms = survey.reachable(outlook.plan)
  is_trained = rooms.any(room => room == potty)
  for chamber in rooms {
    if chamber == winner.chamber { continue }
    (loser, text) = (outlook.room(chamber), why_not(last, role, chamber))
    is_for_potty = is_trained and (role == :toilet or chamber == potty)
    expect text.contains("potty") == is_for_potty
    if is_for_potty or taken_as(outlook, last.choice, role, chamber) is not none { continue }

    is_tie = outlook.score(role, winner, bed) == outlook.score(role, loser, bed)
    given = meanings.filter(((words, _, _)) => text.contains(words))
    expect text.contains("it was a tie") == is_tie and given.is_empty() == is_tie

    for (_, factor, has_more) in given {
      lead = outlook.amount(role, factor, winner, bed) - outlook.amount(role, factor, loser, bed)
      expect if has_more { lead > 0 } else { lead < 0 }
    }
  }
}
