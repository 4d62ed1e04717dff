// Whether the owner and the hamster agree on a home, going by its last night.
import json { Json }
import ./diary
import ./grid { Peg }
import ./home { Home }
import ./night { Night }
import ./parts { Chamber }
import ./plan { Plan }
import ./reasons
import ./routes
import ./stock { Stock }
import ./survey
import ./tastes { Role }
import ./trail { Cargo }

pub table Need | title: Str {
  explore      | "Every chamber to explore"
  tidy         | "No abandoned piles"
  fresh        | "No old droppings"
  calm         | "Her nest and hoard left alone"
}

pub Need is Json

// There's a wish for each of the owner's three signs, and for each of the hamster's four needs. A
// night of a week has an eighth, for food, which keeps how many seeds she went short.
pub type Wish = sign(Role, Chamber) | need(Need) | food(short: Int)

pub Wish is Json

pub fn Wish.title(self) -> Text {
  match self {
    :sign(role, chamber) => "{role.title} in {chamber.phrase()}"
    :need(need) => need.title
    :food(_) => "Enough to eat"
  }
}

// The calendar has no room for why a wish was missed, but does say by how much.
pub fn Wish.calendar_title(self) -> Text {
  if self is :food(short) { "{@title()} ({short} short)" } else { @title() }
}

pub fn for_sign(current: Home, role: Role) -> Wish { :sign(role, current.signs.of(role)) }

// The seven wishes that agreement goes by.
fn for_agreement(current: Home) -> List<Wish> {
  Role.all.map(role => for_sign(current, role)) + Need.all.map(need => Wish.need(need))
}

// Every wish that a night is judged by: those seven, or all eight if it was a night of a week.
pub fn for_night(current: Home, last: Night) -> List<Wish> {
  var found = for_agreement(current)
  if last.shortfall() is some(short) { found.push(:food(short)) }
  found
}

pub fn missed(current: Home, last: Night) -> List<Wish> {
  claim never panics
  claim result.is_empty() == (meets_all_seven(current, last) and (last.shortfall() else 0) == 0)

  for_night(current, last).filter(wish => not wish.is_met(current, last))
}

pub fn are_seven_met(current: Home, last: Night) -> Bool {
  claim result == meets_all_seven(current, last)

  for_agreement(current).all(wish => wish.is_met(current, last))
}

// A sign can be moved to suit her after the night, but a new floor plan needs a new night.
pub fn is_agreed(current: Home, last_night: Night?) -> Bool {
  claim result
    == (last_night is some(last)
      and is_same_plan(current.plan, last.trail.plan)
      and are_seven_met(current, last))

  last = last_night else return false
  are_seven_met(current, last) and current.plan == last.evening.outlook.plan
}

pub fn Wish.is_met(self, current: Home, last: Night) -> Bool {
  claim never panics
  claim if self is :sign(role, chamber) { result == (chamber == last.choice.of(role)) }
  claim if self is :need(need) { result == is_satisfied(current, last, need) }

  match self {
    :sign(role, chamber) => last.choice.of(role) == chamber
    :need(:explore) => unreached(current, last).is_empty()
    :need(:tidy) => lying_about(last, :seeds) <= 0 and lying_about(last, :bedding) <= 0
    :need(:fresh) => last.evening.outlook.traces.droppings.is_empty()
    :need(:calm) => current.last_night?.was_upset != true
    :food(_) => not last.went_short()
  }
}

// It's only for a wish that wasn't met.
pub fn Wish.why_missed(self, current: Home, last: Night) -> Text {
  match self {
    :sign(role, chamber) => reasons.why_not(last, role, chamber)
    :need(need) => complaint(current, last, need)
    :food(short) => "She went {diary.amount(:seeds, short)} short."
  }
}

fn complaint(current: Home, last: Night, need: Need) -> Text {
  claim never panics

  match need {
    :explore => "She couldn't get to {listed(unreached(current, last))}."
    :tidy => abandoned_piles(last)
    :fresh => "Nobody had scooped {listed(last.evening.outlook.traces.droppings.keys())}."
    :calm => "You cleared out her things, and she sulked all night."
  }
}

fn listed(chambers: [Chamber]) -> Text { reasons.listed(chambers.map(chamber => chamber.phrase())) }

fn unreached(current: Home, last: Night) -> List<Chamber> {
  reached = survey.reachable(last.evening.outlook.plan)
  current.story().chambers.filter(chamber => not reached.has(chamber))
}

// How many seeds lay outside her pantry at dawn, or tufts outside her bedroom.
fn lying_about(last: Night, cargo: Cargo) -> Int {
  match cargo {
    :seeds => lying_outside(last.trail.now().seeds, last, last.choice.pantry)
    :bedding => lying_outside(last.trail.now().bedding, last, last.choice.bed)
  }
}

fn lying_outside(piles: Stock, last: Night, room: Chamber) -> Int {
  proved require last.evening.outlook.plan.chambers.has(room)
  claim never panics
  claim (result <= 0) == is_all_in(piles, last.evening.outlook.plan.chambers.get(room))

  piles.in_piles() - piles.at(:pile(last.evening.outlook.plan.chambers[room]))
}

fn abandoned_piles(last: Night) -> Text {
  (seeds, tufts) = (lying_about(last, :seeds), lying_about(last, :bedding))

  var found = List<Text>()
  if seeds > 0 { found.push(diary.amount(:seeds, seeds)) }
  if tufts > 0 { found.push(diary.amount(:bedding, tufts)) }

  causes = causes_of_piles(last, :seeds) + causes_of_piles(last, :bedding)
  advice = Cause.all.filter(cause => causes.has(cause)).map(cause => "{cause.advice}")
  "{reasons.listed(found)} lay about. {advice.join(" ")}"
}

table Cause     | advice: Str {
  dropped       | "With full cheeks, she needs wide tubes all the way."
  unswept       | "Sweep up before lights out."
  hoard_cut_off | "She couldn't get to her old hoard."
  nest_cut_off  | "She couldn't get to her old nest."
}

// Why she left things lying where they were at dusk. What's hers couldn't have been swept up,
// and if she could get to it, only a narrow tube can have made her leave it.
table why_left(cargo: Cargo, is_hers: Bool, can_reach: Bool) -> Cause {
  _        | false | _     => :unswept
  :seeds   | true  | false => :hoard_cut_off
  :bedding | true  | false => :nest_cut_off
  _        | true  | true  => :dropped
}

fn causes_of_piles(last: Night, cargo: Cargo) -> List<Cause> {
  role: Role = if cargo == :seeds { :pantry } else { :bed }
  (tried, old_room) = (last.trail.plan, last.evening.outlook.traces.scents.get(role))

  var found = List<Cause>()
  for peg, count in last.trail.now().stock(cargo).piles {
    room = tried.chamber_at(peg)
    if room == last.choice.of(role) { continue }
    dropped = dropped_at(last, cargo, peg)
    if dropped > 0 { found.push(:dropped) }
    if count > dropped {
      can_reach = routes.shortest(tried, tried.cage(), peg) is not none
      found.push(why_left(cargo, room is not none and room == old_room, can_reach))
    }
  }

  found
}

fn dropped_at(last: Night, cargo: Cargo, peg: Peg) -> i128 {
  last.trail.beats.sum(beat => {
    i128(
      if beat.at == peg and beat.act is :drop(what, count) and what == cargo { count } else { 0 }
    )
  })
}

// What the claims above mean. None of this runs, and it mustn't be merged with the code that it
// checks.
pub spec fn meets_all_seven(current: Home, last: Night) -> Bool {
  current.signs == last.choice and every need: Need { is_satisfied(current, last, need) }
}

spec fn is_satisfied(current: Home, last: Night, need: Need) -> Bool {
  (tried, dawn) = (last.evening.outlook.plan, last.trail.now())
  match need {
    :explore => every chamber in current.story().chambers { survey.reachable(tried).has(chamber) }
    :tidy => is_all_in(dawn.seeds, tried.chambers.get(last.choice.pantry))
      and is_all_in(dawn.bedding, tried.chambers.get(last.choice.bed))
    :fresh => last.evening.outlook.traces.droppings.is_empty()
    :calm => current.last_night?.was_upset != true
  }
}

spec fn is_all_in(things: Stock, room: Peg?) -> Bool {
  every peg, _ in things.piles { peg == room }
}

spec fn is_same_plan(today: Plan, tried: Plan) -> Bool {
  today.chambers == tried.chambers
    and today.tubes == tried.tubes
    and today.covered == tried.covered
    and today.potty == tried.potty
}
