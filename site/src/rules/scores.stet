// How the hamster rated each room last night, factor by factor.
import fields
import ./night { Night }
import ./reasons
import ./survey
import ./tastes { Factor, Role }

// A field that's named after a factor holds the points that the room got for it.
pub data Rating {
  room: Text,
  darkness: Int,
  draft: Int,
  traffic: Int,
  from_dish: Int,
  from_bed: Int,
  scent: Int,
  droppings: Int,
  sand: Int,
  total: Int,
  is_chosen: Bool,
  note: Text,
}

pub Rating is fields.Fields

// The best room comes first.
pub fn ratings(last: Night, role: Role) -> List<Rating> {
  rooms = survey.reachable(last.trail.plan)
  rooms
    .map(chamber => rate(last, role, last.evening.outlook.room(chamber)))
    .sorted_by(rating => -rating.total)
}

fn rate(last: Night, role: Role, room: survey.Room) -> Rating {
  (outlook, bed) = (last.evening.outlook, last.choice.bed)
  points = Map.of(Factor.all, factor => (factor, outlook.points(role, factor, room, bed)))
  is_chosen = last.choice.of(role) == room.chamber
  taken = reasons.taken_as(last, role, room.chamber)
  Rating {
    room: room.chamber.title,
    darkness: points[:darkness],
    draft: points[:draft],
    traffic: points[:traffic],
    from_dish: points[:from_dish],
    from_bed: points[:from_bed],
    scent: points[:scent],
    droppings: points[:droppings],
    sand: points[:sand],
    total: outlook.score(role, room, bed),
    is_chosen,
    note: if is_chosen {
      "Her choice"
    } else if taken is some(earlier) {
      "Already her {earlier.word()}"
    } else {
      ""
    },
  }
}
