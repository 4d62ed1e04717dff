// How the hamster decides which room is for what.
import json { Json }
import ./grid { Peg }
import ./parts { Chamber }
import ./plan { Plan }
import ./routes
import ./survey { Room }
import ./tastes { Factor, Hamster, Role }
import ./weather { Weekday, weather_on }

// Beyond this many tubes, everywhere seems equally far to her.
pub const far = 6

// What earlier nights have left for her nose: which room she last used for each role, and how many
// nights' droppings lie in each.
pub data Traces is Json { scents: Map<Role, Chamber> = Map(), droppings: Map<Chamber, u8> = Map() }

pub data Choice is Json { bed: Chamber, pantry: Chamber, toilet: Chamber }

pub fn Choice.of(self, role: Role) -> edit Chamber {
  match role {
    :bed => @bed
    :pantry => @pantry
    :toilet => @toilet
  }
}

pub fn Choice.roles_of(self, chamber: Chamber) -> List<Role> {
  Role.all.filter(role => @of(role) == chamber)
}

// All that a decision depends on. Only a night of a week has a weekday.
pub data Outlook is Json {
  hamster: Hamster,
  plan: Plan,
  traces: Traces = Traces {},
  weekday: Weekday? = none,
}

pub fn Outlook.room(self, chamber: Chamber) -> Room {
  survey.room(@plan, chamber, weather_on(@weekday))
}

// The potty's room, unless it's spare or she can't get there.
pub fn Outlook.potty_in_reach(self) -> Chamber? {
  room = try @plan.potty
  if survey.reachable(@plan).has(room) { room } else { none }
}

// She picks her bedroom first, then her toilet, and then her pantry, but a potty in reach settles
// her toilet before either. With only two rooms, the pantry is in the bedroom.
pub fn Outlook.choose(self) -> Choice {
  claim never panics
  claim terminates
  claim every role: Role { survey.reachable(@plan).has(result.of(role)) }

  // If any route leads from the cage to another chamber, her toilet isn't her bedroom or her
  // pantry.
  claim every route: List<Peg> {
    if leads_to_another_room(@plan, route) {
      result.toilet != result.bed and result.toilet != result.pantry
    }
  }

  // If tubes join the potty's room to the cage, that's her toilet.
  spec trained = joined_potty(@plan)
  claim if trained is some(room) { result.toilet == room }

  // Every other choice goes by the ratings: no room that was still free scores more.
  claim every room in survey.reachable(@plan) {
    is_free = room != result.bed
    (room == trained or @rates_no_higher(:bed, room, result.bed, :cage))
      and (if is_free and trained is none {
        @rates_no_higher(:toilet, room, result.toilet, result.bed)
      })
      and (if is_free and room != result.toilet {
        @rates_no_higher(:pantry, room, result.pantry, result.bed)
      })
  }

  rooms = survey.reachable(@plan)
  prove every route: List<Peg> {
    if leads_to_another_room(@plan, route) {
      any other in rooms { other != :cage }
    }
  } by {
    routes.reaches_end(@plan, routes.distances(@plan, @plan.cage()), route)
  }

  potty = @potty_in_reach()
  bed = @favorite(rooms.filter(room => room != potty), :bed, :cage) else :cage
  toilet = potty else @favorite(rooms.filter(room => room != bed), :toilet, bed) else bed
  pantry = @favorite(rooms.filter(room => room != bed and room != toilet), :pantry, bed) else bed
  Choice { bed, pantry, toilet }
}

spec fn joined_potty(home: Plan) -> Chamber? {
  room = try home.potty
  if routes.is_joined_to_cage(home, home.chambers[room]) { room } else { none }
}

spec fn Outlook.rates_no_higher(
  self,
  role: Role,
  room: Chamber,
  best: Chamber,
  bed: Chamber,
) -> Bool {
  @score(role, @room(room), bed) <= @score(role, @room(best), bed)
}

pub spec fn leads_to_another_room(home: Plan, route: [Peg]) -> Bool {
  routes.is_route(home, route)
    and route[0] == home.cage()
    and any chamber, peg in home.chambers { chamber != :cage and peg == route[route.size - 1] }
}

// Her bed, or if she hasn't got one, the cage. If that's her toilet, any other room will do.
pub fn resting_place(home: Plan, traces: Traces) -> Peg {
  if traces.scents.get(:bed) is some(bed) and home.chambers.get(bed) is some(peg) { return peg }
  if traces.scents.get(:toilet) != :cage { return home.cage() }
  home.chambers[another_room(home) else :cage]
}

fn another_room(home: Plan) -> Chamber? {
  claim if result is some(room) { room != :cage and home.chambers.has(room) }
  claim every route: List<Peg> {
    if leads_to_another_room(home, route) { result is not none }
  }

  found = survey.reachable(home).first_where(room => room != :cage)
  prove every route: List<Peg> {
    if leads_to_another_room(home, route) { found is not none }
  } by {
    routes.reaches_end(home, routes.distances(home, home.cage()), route)
  }

  found
}

// A tie goes to the room that's listed first.
fn Outlook.favorite(self, rooms: [Chamber], role: Role, bed: Chamber) -> Chamber? {
  proved require @plan.chambers.has(bed) and rooms.all(room => @plan.chambers.has(room))
  claim never panics
  claim if result is some(best) { rooms.has(best) } else { rooms.is_empty() }
  claim if result is some(best) {
    every room in rooms { @rates_no_higher(role, room, best, bed) }
  }

  rooms.min_by(chamber => -@score(role, @room(chamber), bed))
}

pub fn Outlook.score(self, role: Role, room: Room, bed: Chamber) -> Int {
  require @plan.chambers.has(bed)
  claim never panics
  claim result.abs() < 1_000_000

  Factor.all.sum(factor => @points(role, factor, room, bed))
}

pub fn Outlook.points(self, role: Role, factor: Factor, room: Room, bed: Chamber) -> Int {
  claim result.abs() < 100_000

  @hamster.weight(role, factor) * @amount(role, factor, room, bed)
}

// How much of a factor a room has.
pub fn Outlook.amount(self, role: Role, factor: Factor, room: Room, bed: Chamber) -> Int {
  match factor {
    :darkness => room.darkness
    :draft => room.draft
    :traffic => room.traffic
    :from_dish => @felt_distance(room, :cage)
    :from_bed => @felt_distance(room, bed)
    :scent => if @traces.scents.get(role) == room.chamber { 1 } else { 0 }
    :droppings => Int(@traces.droppings.get(room.chamber) else 0)
    :sand => if room.chamber == :sand { 1 } else { 0 }
  }
}

fn Outlook.felt_distance(self, room: Room, other: Chamber) -> Int {
  min(room.distances.get(@plan.chambers[other]) else far, far)
}
