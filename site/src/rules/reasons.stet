// Why the hamster passed over the room that its owner had in mind.
import ./choice { Choice, Outlook }
import ./night { Night }
import ./parts { Chamber }
import ./survey
import ./tastes { Factor, Role }

// What the winning room has going for it, which depends on whether she wants more or less of a
// factor.
table advantage(factor: Factor, wants_more: Bool) -> Str {
  :darkness  | _     => "is darker"
  :draft     | true  => "is better aired"
  :draft     | false => "is less drafty"
  :traffic   | _     => "is quieter"
  :from_dish | true  => "is further from the dish"
  :from_dish | false => "is nearer the dish"
  :from_bed  | true  => "is further from her bed"
  :from_bed  | false => "is nearer her bed"
  :scent     | _     => "already smells of her"
  :droppings | _     => "is cleaner"
  :sand      | true  => "has sand to dig in"
  :sand      | false => "isn't full of sand"
}

pub fn why_not(last: Night, role: Role, intended: Chamber) -> Text {
  chosen = "She chose {last.choice.of(role).phrase()}"
  potty = last.evening.outlook.potty_in_reach()
  if role == :toilet and potty is not none { return "{chosen}, because it had the potty." }
  if not survey.reachable(last.evening.outlook.plan).has(intended) {
    return "{chosen}. She couldn't get to {intended.phrase()}."
  }

  if taken_as(last.evening.outlook, last.choice, role, intended) is some(earlier) {
    cause = if intended == potty { ", because it had the potty" } else { "" }
    return "{chosen}. She had already made {intended.phrase()} her {earlier.word()}{cause}."
  }

  "{chosen}, {comparison(last, role, intended)}"
}

// The role that she had given a room before she came to think about this one.
pub fn taken_as(outlook: Outlook, chosen: Choice, role: Role, room: Chamber) -> Role? {
  if room == chosen.of(role) { return none }
  if outlook.potty_in_reach() is some(potty) {
    if room == potty { return :toilet }
    if role == :toilet { return none }
  }

  if role != :bed and room == chosen.bed { return :bed }
  if role == :pantry and room == chosen.toilet { return :toilet }
  none
}

fn comparison(last: Night, role: Role, intended: Chamber) -> Text {
  (outlook, bed) = (last.evening.outlook, last.choice.bed)
  winner = outlook.room(last.choice.of(role))
  loser = outlook.room(intended)
  (high, low) = (outlook.score(role, winner, bed), outlook.score(role, loser, bed))
  if high == low { return "though it was a tie at {signed(high)} each." }

  var leads = Factor.all.map(factor => {
    (factor, outlook.points(role, factor, winner, bed) - outlook.points(role, factor, loser, bed))
  })

  leads.retain(((_, lead)) => lead > 0)
  leads.sort_by(((_, lead)) => -lead)
  leads.truncate(2)
  points =
    leads.map(((factor, _)) => "{advantage(factor, outlook.hamster.weight(role, factor) > 0)}")
  "scoring it {signed(high)} against {signed(low)}. It {listed(points)}."
}

// A number with a true minus sign, which doesn't read as a dash in a sentence.
pub fn signed(number: Int) -> Text {
  if number < 0 { "−{-number}" } else { "{number}" }
}

pub fn with_sign(number: Int) -> Text {
  if number > 0 { "+{number}" } else { signed(number) }
}

pub fn listed(items: [Text]) -> Text {
  if items.size < 2 { return items.join("") }
  "{items[..items.size - 1].join(", ")} and {items[items.size - 1]}"
}

expect listed(["a"]) == "a" and listed(["a", "b", "c"]) == "a, b and c"
