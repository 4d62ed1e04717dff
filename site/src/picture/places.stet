// Where things lie at a peg. They have to fit together, so that droppings never touch the dish, and
// her face shows while she sleeps. contents.tests measures that in every kind of room.
//
//              left             middle                    right
//     cage     the dish         her seeds and her nest    the toilet corner
//     room     toilet corner    her nest                  her seeds
//
// She sleeps to the right of the dish, or of a room's toilet corner while that's in use. Otherwise,
// or with something on each side of her, she sleeps in the middle.
import ../rules/grid { Peg }
import ../rules/plan { Plan }
import ./layout

// The potty stands in the toilet corner, and droppings fall there with it or without it.
pub type Thing =
  | dish
  | toilet_corner
  | seed_heap
  | seed_count
  | bedding
  | sleeper
  | sleeper_by_used_corner

type Floor = cage | room | wide_tube | narrow_tube

fn floor_at(built: Plan, peg: Peg) -> Floor {
  match built.chamber_at(peg) {
    some(:cage) => :cage
    some(_) => :room
    none => if built.tubes_at(peg).has(:wide) { :wide_tube } else { :narrow_tube }
  }
}

// How far to the right of its peg each thing is, and how far below it. The first row that matches
// counts, so `_` is whatever floor the rows above it leave.
table offset(thing: Thing, floor: Floor) -> (Int, Int) {
  :dish                     | _            => (-32, 26)
  :toilet_corner            | :cage        => (40, 35)
  :toilet_corner            | _            => (-23, 36)
  :seed_heap                | :cage        => (1, 37)
  :seed_heap or :seed_count | :wide_tube   => (6, 17)
  :seed_heap or :seed_count | :narrow_tube => (6, 7)
  :seed_heap or :seed_count | _            => (18, 35)
  :bedding                  | :wide_tube   => (-4, 14)
  :bedding                  | :narrow_tube => (-4, 4)
  :bedding                  | _            => (-4, 32)
  :sleeper_by_used_corner   | :cage        => (0, 14)
  :sleeper_by_used_corner   | _            => (18, 14)
  :sleeper                  | :cage        => (18, 14)
  :sleeper                  | _            => (0, 14)
}

// The cage's corner is on the other side, so what's in it is turned round, and a little smaller.
const cage_corner_scale = "scale(-0.85 0.85)"

// The transform that puts a thing in its place at a peg.
pub fn of(thing: Thing, built: Plan, peg: Peg) -> Text {
  floor = floor_at(built, peg)
  (x, y) = offset(thing, floor)
  moved = "{layout.place(peg)} translate({x} {y})"
  if floor == :cage and thing == :toilet_corner { "{moved} {cage_corner_scale}" } else { moved }
}
