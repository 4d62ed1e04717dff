// Whether the owner and the hamster agree on a home, going by its last night.
import json { Json }
import ./diary
import ./grid { Peg }
import ./home { Home }
import ./night { Night }
import ./parts { Chamber }
import ./plan { Plan }
import ./reasons
import ./routes
import ./stock { Stock }
import ./survey
import ./tastes { Role }
import ./trail { Cargo }

pub table Need | title: Str {
  explore      | "Every chamber to explore"
  tidy         | "No abandoned piles"
  fresh        | "No old droppings"
  calm         | "Her nest and hoard left alone"
}

pub Need is Json

// In a week there's an eighth wish, which counts toward a star but not toward agreement.
pub type Wish = sign(Role, Chamber) | need(Need) | food(short: Int)

pub Wish is Json

pub const food_title = "Enough to eat"

pub fn Wish.title(self) -> Text {
  match self {
    :sign(role, chamber) => "{role.title} in {chamber.phrase()}"
    :need(need) => need.title
    :food(short) => "{food_title} ({short} short)"
  }
}

// There's a wish for each of the owner's signs, and one for each of the hamster's needs.
pub const total: Int = Role.all.size + Need.all.size

pub data Verdict { is_met: Bool, detail: Text = "" }

// A sign can be moved to suit her after the night, but a new floor plan needs a new night.
pub fn is_agreed(current: Home, last: Night) -> Bool {
  claim result == (is_same_plan(current.plan, last.trail.plan) and are_all_met(current, last))

  are_all_met(current, last) and current.plan == last.evening.outlook.plan
}

spec fn is_same_plan(today: Plan, tried: Plan) -> Bool {
  today.chambers == tried.chambers
    and today.tubes == tried.tubes
    and today.covered == tried.covered
    and today.potty == tried.potty
}

spec fn is_satisfied(current: Home, last: Night, need: Need) -> Bool {
  (tried, dawn) = (last.evening.outlook.plan, last.trail.now())
  match need {
    :explore => every chamber in current.story().chambers { survey.reachable(tried).has(chamber) }
    :tidy => is_all_in(dawn.seeds, tried.chambers.get(last.choice.pantry))
      and is_all_in(dawn.bedding, tried.chambers.get(last.choice.bed))
    :fresh => last.evening.outlook.traces.droppings.is_empty()
    :calm => current.last_night?.was_upset != true
  }
}

spec fn is_all_in(things: Stock, room: Peg?) -> Bool {
  every peg, _ in things.piles { peg == room }
}

pub spec fn meets_all_seven(current: Home, last: Night) -> Bool {
  current.signs == last.choice and every need: Need { is_satisfied(current, last, need) }
}

pub fn are_all_met(current: Home, last: Night) -> Bool {
  claim result == meets_all_seven(current, last)

  count_met(current, last) == total
}

pub fn count_met(current: Home, last: Night) -> Int {
  Role.all.count(role => judge_sign(current, last, role).is_met)
    + Need.all.count(need => judge_need(current, last, need).is_met)
}

pub fn judge_sign(current: Home, last: Night, role: Role) -> Verdict {
  claim result.is_met == (current.signs.of(role) == last.choice.of(role))

  intended = current.signs.of(role)
  if last.choice.of(role) == intended { return Verdict { is_met: true } }
  Verdict { is_met: false, detail: reasons.why_not(last, role, intended) }
}

pub fn judge_need(current: Home, last: Night, need: Need) -> Verdict {
  claim never panics
  claim result.is_met == is_satisfied(current, last, need)

  complaint = match need {
    :explore => missed_chambers(current, last)
    :tidy => abandoned_piles(last)
    :fresh => old_droppings(last)
    :calm => disturbance(current)
  }

  Verdict { is_met: complaint is none, detail: complaint else "" }
}

// It's none unless that was a night of a week.
pub fn judge_food(last: Night) -> Verdict? {
  short = try last.shortfall()
  if short == 0 { return Verdict { is_met: true } }
  Verdict { is_met: false, detail: "She went {diary.amount(:seeds, short)} short." }
}

pub fn missed(current: Home, last: Night) -> List<Wish> {
  claim never panics
  claim result.is_empty() == (meets_all_seven(current, last) and (last.shortfall() else 0) == 0)

  signs = Role.all.filter(role => current.signs.of(role) != last.choice.of(role))
  needs = Need.all.filter(need => not judge_need(current, last, need).is_met)
  var found = signs.map(role => Wish.sign(role, current.signs.of(role)))
  found.append(needs.map(need => Wish.need(need)))
  if last.shortfall() is some(short) and short > 0 { found.push(:food(short)) }
  found
}

fn missed_chambers(current: Home, last: Night) -> Text? {
  reached = survey.reachable(last.evening.outlook.plan)
  missed = current.story().chambers.filter(chamber => not reached.has(chamber))
  if missed.is_empty() { return none }
  "She couldn't get to {reasons.listed(missed.map(chamber => chamber.phrase()))}."
}

fn abandoned_piles(last: Night) -> Text? {
  dawn = last.trail.now()
  seeds = lying_outside(dawn.seeds, last, last.choice.pantry)
  tufts = lying_outside(dawn.bedding, last, last.choice.bed)

  var found = List<Text>()
  if seeds > 0 { found.push(diary.amount(:seeds, seeds)) }
  if tufts > 0 { found.push(diary.amount(:bedding, tufts)) }

  if found.is_empty() { return none }

  causes = causes_of_piles(last, :seeds) + causes_of_piles(last, :bedding)
  advice = Cause.all.filter(cause => causes.has(cause)).map(cause => "{cause.advice}")
  "{reasons.listed(found)} lay about. {advice.join(" ")}"
}

table Cause     | advice: Str {
  dropped       | "With full cheeks, she needs wide tubes all the way."
  unswept       | "Sweep up before lights out."
  hoard_cut_off | "She couldn't get to her old hoard."
  nest_cut_off  | "She couldn't get to her old nest."
}

// Why she left things lying where they were at dusk. What's hers couldn't have been swept up,
// and if she could get to it, only a narrow tube can have made her leave it.
table why_left(cargo: Cargo, is_hers: Bool, can_reach: Bool) -> Cause {
  _        | false | _     => :unswept
  :seeds   | true  | false => :hoard_cut_off
  :bedding | true  | false => :nest_cut_off
  _        | true  | true  => :dropped
}

fn causes_of_piles(last: Night, cargo: Cargo) -> List<Cause> {
  role: Role = if cargo == :seeds { :pantry } else { :bed }
  (tried, old_room) = (last.trail.plan, last.evening.outlook.traces.scents.get(role))

  var found = List<Cause>()
  for peg, count in last.trail.now().stock(cargo).piles {
    room = tried.chamber_at(peg)
    if room == last.choice.of(role) { continue }
    dropped = dropped_at(last, cargo, peg)
    if dropped > 0 { found.push(:dropped) }
    if count > dropped {
      can_reach = routes.shortest(tried, tried.cage(), peg) is not none
      found.push(why_left(cargo, room is not none and room == old_room, can_reach))
    }
  }

  found
}

fn dropped_at(last: Night, cargo: Cargo, peg: Peg) -> i128 {
  last.trail.beats.sum(beat => {
    i128(
      if beat.at == peg and beat.act is :drop(what, count) and what == cargo { count } else { 0 }
    )
  })
}

fn lying_outside(piles: Stock, last: Night, room: Chamber) -> Int {
  proved require last.evening.outlook.plan.chambers.has(room)
  claim never panics
  claim (result <= 0) == is_all_in(piles, last.evening.outlook.plan.chambers.get(room))

  piles.in_piles() - piles.at(:pile(last.evening.outlook.plan.chambers[room]))
}

fn old_droppings(last: Night) -> Text? {
  dirty = last.evening.outlook.traces.droppings.keys()
  if dirty.is_empty() { return none }
  "Nobody had scooped {reasons.listed(dirty.map(chamber => chamber.phrase()))}."
}

fn disturbance(current: Home) -> Text? {
  if current.last_night?.was_upset != true { return none }
  "You cleared out her things, and she sulked all night."
}
