// The hamsters, and what they look for in a room.
import json { Json }

pub table Role | title: Str {
  bed          | "Bedroom"
  pantry       | "Pantry"
  toilet       | "Toilet"
}

pub Role is Json

pub fn Role.word(self) -> Text { @title.lower_ascii() }

// The points that one unit of each factor is worth, for each role.
pub table Factor | title: Str            | bed: Int | pantry: Int | toilet: Int {
  darkness       | "Darkness"            | 2        | 2           | 0
  draft          | "Draft"               | -2       | -1          | 1
  traffic        | "Traffic"             | -2       | -1          | -1
  from_dish      | "Tubes from the dish" | 1        | -1          | 0
  from_bed       | "Tubes from her bed"  | 0        | -2          | 2
  scent          | "Her own scent"       | 3        | 3           | 3
  droppings      | "Droppings"           | -2       | -2          | -1
  sand           | "Sand"                | -3       | -3          | 4
}

// `narrow_load` is the most that she can have in her cheeks and still get through a narrow tube.
pub table Hamster | title: Str | breed: Str           | narrow_load: Size | fussy_about: Factor? {
  biscuit         | "Biscuit"  | "Golden Syrian"      | 2                 | none
  pip             | "Pip"      | "Roborovski dwarf"   | 4                 | some(:traffic)
  duchess         | "Duchess"  | "Long-haired Syrian" | 0                 | some(:draft)
  pepper          | "Pepper"   | "Black bear Syrian"  | 2                 | some(:darkness)
  waffles         | "Waffles"  | "Banded Syrian"      | 1                 | some(:scent)
  clover          | "Clover"   | "Winter white dwarf" | 3                 | none
}

pub Hamster is Json

// Whatever she's fussy about counts double.
pub fn Hamster.weight(self, role: Role, factor: Factor) -> Int {
  usual = match role {
    :bed => factor.bed
    :pantry => factor.pantry
    :toilet => factor.toilet
  }

  if @fussy_about == factor { usual * 2 } else { usual }
}

pub fn Hamster.quirk(self) -> Text {
  fit = if @narrow_load == 0 {
    "only with empty cheeks"
  } else {
    "with up to {@narrow_load} in her cheeks"
  }

  fuss = @fussy_about.map(factor => " {factor.title} counts double in her ratings.") else ""
  "She fits a narrow tube {fit}.{fuss}"
}
