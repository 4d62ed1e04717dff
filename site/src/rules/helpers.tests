import ./grid { Gap, Peg }

// The peg with a name such as "B3".
pub fn peg(name: Str) -> Peg {
  grid.pegs.first_where(each => each.name() == name) else panic("there's no such peg")
}

pub fn gap(from: Str, to: Str) -> Gap {
  Gap.between(peg(from), peg(to)) else panic("those pegs aren't neighbors")
}
