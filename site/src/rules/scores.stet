// How the hamster rates each room on a night, factor by factor.
import fields
import ./choice { Choice, Outlook }
import ./reasons
import ./survey
import ./tastes { Factor, Role }

// A field that's named after a factor holds the points that the room got for it.
pub data Rating {
  room: Text,
  darkness: Int,
  draft: Int,
  traffic: Int,
  from_dish: Int,
  from_bed: Int,
  scent: Int,
  droppings: Int,
  sand: Int,
  total: Int,
  is_chosen: Bool,
  note: Text,
}

pub Rating is fields.Fields

// The best room comes first.
pub fn ratings(outlook: Outlook, role: Role) -> List<Rating> {
  (rooms, chosen) = (survey.reachable(outlook.plan), outlook.choose())
  rooms
    .map(chamber => rate(outlook, chosen, role, outlook.room(chamber)))
    .sorted_by(rating => -rating.total)
}

fn rate(outlook: Outlook, chosen: Choice, role: Role, room: survey.Room) -> Rating {
  bed = chosen.bed
  points = Map.of(Factor.all, factor => (factor, outlook.points(role, factor, room, bed)))
  is_chosen = chosen.of(role) == room.chamber
  taken = reasons.taken_as(outlook, chosen, role, room.chamber)
  Rating {
    room: room.chamber.title,
    darkness: points[:darkness],
    draft: points[:draft],
    traffic: points[:traffic],
    from_dish: points[:from_dish],
    from_bed: points[:from_bed],
    scent: points[:scent],
    droppings: points[:droppings],
    sand: points[:sand],
    total: outlook.score(role, room, bed),
    is_chosen,
    note: if role == :toilet and outlook.potty_in_reach() == room.chamber {
      "Her choice, for the potty"
    } else if is_chosen {
      "Her choice"
    } else if taken is some(earlier) {
      "Already her {earlier.word()}"
    } else {
      ""
    },
  }
}
