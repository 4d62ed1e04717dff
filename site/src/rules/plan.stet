// The floor plan: where each chamber hangs, which tubes join the pegs, and where the potty is.
import json { Json }
import ./grid { Gap, Peg }
import ./home_spec
import ./parts { Bore, Chamber }

// Tubes that meet at a peg with no chamber make a bend or a junction.
pub type Plan {
  pub readonly chambers: Map<Chamber, Peg>,
  pub readonly tubes: Map<Gap, Bore> = Map(),
  pub readonly covered: Set<Chamber> = Set(),
  // It's none while the potty is spare.
  pub readonly potty: Chamber? = none,
}
  claim @chambers.has(:cage)
  claim if @potty is some(room) { @chambers.has(room) }
  // No two chambers hang on one peg.
  // allow(slow-guard): There are only nine chambers.
  claim every a, here in @chambers {
    every b, there in @chambers { a == b or here != there }
  }

pub Plan is Json

pub fn Plan.new(cage: Peg) -> Plan {
  var chambers = Map<Chamber, Peg>()
  chambers[:cage] = cage
  Plan { chambers }
}

pub fn Plan.cage(self) -> Peg { @chambers[:cage] }

pub fn Plan.chamber_at(self, peg: Peg) -> Chamber? {
  claim if result is some(found) {
    @chambers.get(found) == peg
  } else {
    every _, taken in @chambers { taken != peg }
  }

  for chamber, its_peg in @chambers {
    if its_peg == peg { return chamber }
  }

  none
}

// A peg as it's named in the middle of a sentence.
pub fn Plan.phrase_for(self, peg: Peg) -> Text {
  @chamber_at(peg)?.phrase() else "the tubes at {peg.name()}"
}

pub fn Plan.tube_between(self, a: Peg, b: Peg) -> Bore? {
  // The claims about where she can crawl rest on this.
  claim every gap: Gap {
    if (gap.from, gap.to) == (a, b) or (gap.from, gap.to) == (b, a) { result == @tubes.get(gap) }
  }

  claim if result is not none { (a.column - b.column).abs() + (a.row - b.row).abs() == 1 }

  @tubes.get(try Gap.between(a, b))
}

pub fn Plan.tubes_at(self, peg: Peg) -> List<Bore> {
  peg.neighbors().filter_map(other => @tube_between(peg, other))
}

// Whether there's anything at this peg for a hamster to stand in.
pub fn Plan.has_floor(self, peg: Peg) -> Bool {
  claim result
    == ((any _, taken in @chambers { taken == peg })
      or any gap, _ in @tubes { gap.from == peg or gap.to == peg })

  @chamber_at(peg) is not none or not @tubes_at(peg).is_empty()
}

// In how many places two plans differ. A chamber is one place, with its peg, blanket and potty.
pub fn Plan.count_differences(self, other: Plan) -> Int {
  claim never panics
  claim result == home_spec.differences(self, other) and 0 <= result <= 47

  grid.gaps.count(gap => @tubes.get(gap) != other.tubes.get(gap)) + Chamber.all.count(chamber => {
    @chambers.get(chamber) != other.chambers.get(chamber)
      or @covered.has(chamber) != other.covered.has(chamber)
      or (@potty == chamber) != (other.potty == chamber)
  })
}

// Hangs a new chamber or moves one, and returns false if the peg is taken.
pub fn Plan.hang(edit self, chamber: Chamber, peg: Peg) -> Bool {
  if @chamber_at(peg) is not none { return false }
  @chambers[chamber] = peg
  true
}

pub fn Plan.swap(edit self, a: Chamber, b: Chamber) {
  (here, there) = (@chambers[a], @chambers[b])
  @chambers[a] = there
  @chambers[b] = here
}

pub fn Plan.take_down(edit self, chamber: Chamber) {
  require chamber != :cage

  if @potty == chamber { @potty = none }
  _ = @chambers.swap_remove(chamber)
  @covered.swap_remove(chamber)
}

pub fn Plan.lay_tube(edit self, gap: Gap, bore: Bore) { @tubes[gap] = bore }

pub fn Plan.remove_tube(edit self, gap: Gap) { _ = @tubes.swap_remove(gap) }

pub fn Plan.set_covered(edit self, chamber: Chamber, is_covered: Bool) {
  if is_covered { @covered.add(chamber) } else { @covered.swap_remove(chamber) }
}

pub fn Plan.set_potty(edit self, room: Chamber?) {
  require if room is some(chamber) { @chambers.has(chamber) }

  @potty = room
}
