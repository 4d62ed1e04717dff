// Each hamster comes with a kit of parts, a first try at a home, and its owner's hopes for it.
import ./choice { Choice }
import ./parts { Bore, Chamber }
import ./tastes { Hamster, Role }

// The owner's heart is set on the roles in `fixed`, so their signs can't be moved.
pub data Story {
  blurb: Text,
  chambers: List<Chamber>,
  wide_tubes: Int,
  narrow_tubes: Int,
  blankets: Int,
  signs: Choice,
  fixed: List<Role>,
  sketch: Text,
}

pub fn Story.tubes(self, bore: Bore) -> Int {
  if bore == :wide { @wide_tubes } else { @narrow_tubes }
}

pub fn of(hamster: Hamster) -> Story {
  match hamster {
    :biscuit => biscuit
    :pip => pip
    :duchess => duchess
    :pepper => pepper
    :waffles => waffles
    :clover => clover
  }
}

const biscuit = Story {
  blurb: "You bought the glass tower so that you could watch her sleep. Nobody has told Biscuit.",
  chambers: [:cage, :tower, :hut, :carton, :sand, :wheel],
  wide_tubes: 12,
  narrow_tubes: 8,
  blankets: 1,
  signs: Choice { bed: :tower, pantry: :hut, toilet: :sand },
  fixed: [:bed],
  sketch: """
    . T . +-H .
      #   |
    . +=+=+ . .
        #
    W=+=C=+ . .
          #
    . . . +=S .
    """,
}

const pip = Story {
  blurb: "Seeds in Granny's teapot and droppings in the sand bath. Is that so much to ask? Pip only wants some peace.",
  chambers: [:cage, :tower, :hut, :teapot, :sand, :wheel],
  wide_tubes: 5,
  narrow_tubes: 9,
  blankets: 0,
  signs: Choice { bed: :hut, pantry: :teapot, toilet: :sand },
  fixed: [:pantry, :toilet],
  sketch: """
    . . . T . .
          |
    . S-+-+ . .
      |   |
    C=+=H=W . .
        |
    . . +-+-P .
    """,
}

const duchess = Story {
  blurb: "You spent all Sunday making her a cardboard palace. Duchess has noticed the coconut.",
  chambers: [:cage, :coconut, :carton, :loft, :sand, :wheel],
  wide_tubes: 5,
  narrow_tubes: 8,
  blankets: 0,
  signs: Choice { bed: :carton, pantry: :coconut, toilet: :sand },
  fixed: [:bed, :toilet],
  sketch: """
    . . . N . .
          |
    . . S-+-+ W
            | |
    . . . . C=+
            # #
    . . . . L=B
    """,
}

const pepper = Story {
  blurb: "A teapot would make such a sweet bed. But Pepper loves the dark, and the blanket is in the wash.",
  chambers: [:cage, :tower, :hut, :coconut, :teapot, :loft, :wheel],
  wide_tubes: 7,
  narrow_tubes: 8,
  blankets: 0,
  signs: Choice { bed: :teapot, pantry: :coconut, toilet: :loft },
  fixed: [:bed, :pantry, :toilet],
  sketch: """
    P=+ . . . .
      #
    . +=C=+=W .
        |
    . L-+-+-H .
          |
    . . . +-N .
    """,
}

const waffles = Story {
  blurb: "You have planned all three rooms. Waffles is a creature of habit, so you may have to scrub out a few of hers.",
  chambers: [:cage, :tower, :hut, :coconut, :carton, :loft, :sand, :wheel],
  wide_tubes: 6,
  narrow_tubes: 9,
  blankets: 1,
  signs: Choice { bed: :tower, pantry: :carton, toilet: :sand },
  fixed: [:bed, :pantry, :toilet],
  sketch: """
    . . T-+ . .
          |
    . B-+-C=+=N
          #
    . . W-+=H .
          |
    . . S-+ . .
    """,
}

const clover = Story {
  blurb: "Every part in the shop, and no plans at all. Build Clover a palace, and see what she makes of it.",
  chambers: [:cage, :tower, :hut, :coconut, :carton, :teapot, :loft, :sand, :wheel],
  wide_tubes: 22,
  narrow_tubes: 16,
  blankets: 3,
  signs: Choice { bed: :coconut, pantry: :teapot, toilet: :sand },
  fixed: [],
  sketch: """
    . . . . . .

    . . . . . .

    . . C . . .
    """,
}
