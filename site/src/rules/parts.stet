// The pieces that a home is built from.
import json { Json }

// A home has at most one of each chamber. `shade` is how much light its walls keep out, `leak` is
// how much air they let in, and `bustle` is how busy it is wherever it hangs.
pub table Chamber | title: Str      | shade: Int | leak: Int | bustle: Int {
  cage            | "Cage"          | 1          | 4         | 4
  tower           | "Glass tower"   | 0          | 0         | 0
  hut             | "Wooden hut"    | 5          | 1         | 0
  coconut         | "Coconut"       | 6          | 0         | 0
  carton          | "Cardboard box" | 4          | 2         | 0
  teapot          | "Teapot"        | 3          | 1         | 0
  loft            | "Wire loft"     | 1          | 5         | 0
  sand            | "Sand bath"     | 1          | 1         | 0
  wheel           | "Wheel"         | 1          | 3         | 6
}

pub Chamber is Json

// The chamber as it's named in the middle of a sentence.
pub fn Chamber.phrase(self) -> Text { "the {@title.lower_ascii()}" }

pub type Bore = narrow | wide

pub Bore is Json
