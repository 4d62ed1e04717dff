// Each hamster comes with a kit of parts, a first try at a home, and its owner's hopes for it.
import ./choice { Choice }
import ./parts { Bore, Chamber }
import ./tastes { Hamster, Role }

// The owner's heart is set on the roles in `fixed`, so their signs can't be moved.
pub data Story {
  blurb: Text,
  chambers: List<Chamber>,
  wide_tubes: Int,
  narrow_tubes: Int,
  blankets: Int,
  signs: Choice,
  fixed: List<Role>,
  sketch: Text,
}

pub fn Story.tubes(self, bore: Bore) -> Int {
  if bore == :wide { @wide_tubes } else { @narrow_tubes }
}

pub fn of(hamster: Hamster) -> Story {
  match hamster {
    else => biscuit
  }
}

const biscuit = Story {
  blurb: "You bought the glass tower so that you could watch her sleep. Nobody has told Biscuit.",
  chambers: [:cage, :tower, :hut, :carton, :sand, :wheel],
  wide_tubes: 12,
  narrow_tubes: 8,
  blankets: 1,
  signs: Choice { bed: :tower, pantry: :hut, toilet: :sand },
  fixed: [:bed],
  sketch: """
    . T . +-H .
      #   |
    . +=+=+ . .
        #
    W=+=C=+ . .
          #
    . . . +=S .
    """,
}
