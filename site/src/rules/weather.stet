// The seven nights of a week, and the weather that each one brings.
import json { Json }
import ./grid { Peg }
import ./reasons
import ./tastes { Factor }

// Half of the board.
pub table Region | title: Str {
  top            | "rows 1–2"
  bottom         | "rows 3–4"
  left           | "columns A–C"
  right          | "columns D–F"
}

pub fn Region.has(self, peg: Peg) -> Bool {
  match self {
    :top => peg.row < 2
    :bottom => peg.row >= 2
    :left => peg.column < 3
    :right => peg.column >= 3
  }
}

pub data Effect { factor: Factor, change: Int, region: Region }

pub table Weather | title: Str {
  calm            | "Calm"
  full_moon       | "Full moon"
  door_ajar       | "Door ajar"
  visitors        | "Visitors"
  window_open     | "Window open"
  hall_light      | "Hall light"
  storm           | "Storm"
}

pub fn Weather.effect(self) -> Effect? {
  match self {
    :calm => none
    :full_moon => Effect { factor: :darkness, change: -5, region: :top }
    :door_ajar => Effect { factor: :draft, change: 5, region: :right }
    :visitors => Effect { factor: :traffic, change: 5, region: :bottom }
    :window_open => Effect { factor: :draft, change: 5, region: :left }
    :hall_light => Effect { factor: :darkness, change: -5, region: :right }
    :storm => Effect { factor: :draft, change: 5, region: :top }
  }
}

// Such as "darkness −5".
pub fn Effect.describe(self) -> Text {
  "{@factor.title.lower_ascii()} {reasons.with_sign(@change)}"
}

pub fn Weather.describe(self) -> Text {
  found = @effect() else return @title
  "{@title}: {found.describe()} in {found.region.title}"
}

// What the weather adds to one measure at a peg.
pub fn Weather.adds(self, factor: Factor, peg: Peg) -> Int {
  found = @effect() else return 0
  if found.factor == factor and found.region.has(peg) { found.change } else { 0 }
}

pub table Weekday | title: Str  | weather: Weather | is_dish_filled: Bool {
  monday          | "Monday"    | :full_moon       | true
  tuesday         | "Tuesday"   | :door_ajar       | false
  wednesday       | "Wednesday" | :calm            | false
  thursday        | "Thursday"  | :visitors        | true
  friday          | "Friday"    | :window_open     | true
  saturday        | "Saturday"  | :hall_light      | true
  sunday          | "Sunday"    | :storm           | false
}

pub Weekday is Json

pub fn Weekday.describe_dish(self) -> Str {
  if @is_dish_filled { "Dish filled" } else { "Dish not filled" }
}

// Outside a week there's no weekday, and it's always calm.
pub fn weather_on(weekday: Weekday?) -> Weather { weekday?.weather else :calm }
