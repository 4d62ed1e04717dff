// What lies about in a home: seeds, bedding, droppings and the potty.
import ../rules/grid { Peg }
import ../rules/parts { Chamber }
import ../rules/plan { Plan }
import ../rules/stock { Stock }
import ./layout

// Where each item of a heap goes, from the middle of its base outward. A larger heap shows no more.
const heap: List<(Int, Int)> = [
  (0, 0), (8, 0), (-8, 0), (4, -6), (-4, -6), (16, 0), (-16, 0), (12, -6), (-12, -6), (0, -12),
  (8, -12), (-8, -12), (4, -18), (-4, -18), (0, -24),
]

// The height of the floor at a peg, below the peg itself.
fn floor(built: Plan, peg: Peg) -> Int {
  if built.chamber_at(peg) is not none { return 35 }
  if built.tubes_at(peg).has(:wide) { 17 } else { 7 }
}

// Bedding is drawn behind the hamster, so that she lies in it.
pub view Bedding(built: Plan, bedding: Stock) {
  for peg, count in bedding.piles key peg.name() {
    <g
      class="tufts"
      data-peg={peg.name()}
      transform="{layout.place(peg)} translate(-4 {floor(built, peg) - 3})"
    >
      for i, (x, y) in heap[..min(count, heap.size)] key i {
        <path
          class="tuft"
          transform="translate({x * 3 / 2} {y * 3 / 2}) rotate({i * 50})"
          d="M -8 3 a 5 5 0 0 1 1 -9 a 5 5 0 0 1 9 -2 a 5 5 0 0 1 6 7 a 5 5 0 0 1 -6 7 a 6 6 0 0 1 -10 -3"
        />
      }
    </g>
  }
}

pub view Seeds(built: Plan, seeds: Stock) {
  <g class="dish" transform="{layout.place(built.cage())} translate(-32 26)">
    <Heap count={seeds.dish}/>
    <path class="bowl" d="M -22 1 H 22 L 17 13 H -17 Z"/>
    if seeds.dish > 0 { <Count count={seeds.dish}/> }
  </g>
  for peg, count in seeds.piles key peg.name() {
    <g
      class="pile"
      class.in-tube={built.chamber_at(peg) is none}
      data-peg={peg.name()}
      transform="{layout.place(peg)} translate({if built.chamber_at(peg) is none { 6 } else { 18 }} {floor(built, peg)})"
    >
      // In the cage, the heap keeps out of the toilet corner.
      <g transform={if peg == built.cage() { "translate(-17 2)" } else { none }}>
        <Heap count={count}/>
      </g>
      <Count count={count}/>
    </g>
  }
}

view Heap(count: Int) {
  for i, (x, y) in heap[..min(count, heap.size)] key i {
    <path
      class="seed"
      transform="translate({x} {y}) rotate({i * 67 - 60})"
      d="M 0 -7 C 5 -1 5 6 0 6 S -5 -1 0 -7 V 4"
    />
  }
}

view Count(count: Int) {
  <text class="count" style.--digits={"{count}".size} y="24">"{count}"</text>
}

// The corner where the potty stands and droppings fall. It's the left one, except in the cage,
// where the dish is in the way.
fn corner(room: Chamber, peg: Peg) -> Text {
  "{layout.place(peg)} {if room == :cage { "translate(40 35) scale(-0.85 0.85)" } else { "translate(-23 36)" }}"
}

pub view Potty(built: Plan) {
  if built.potty is some(room) {
    peg = built.chambers[room]
    <g class="potty" data-peg={peg.name()} transform={corner(room, peg)}>
      <path class="back" d="M -22 0 V -20 Q -22 -31 -11 -28 Q 4 -22 20 -6 V 0 Z"/>
      <ellipse class="litter" cy="-4" rx="19" ry="6"/>
      <path class="front" d="M -23 -5 Q 0 5 23 -5 L 19 10 Q 0 16 -19 10 Z"/>
    </g>
  }
}

pub view Droppings(built: Plan, droppings: Map<Chamber, u8>) {
  for chamber, nights in droppings key chamber.name {
    peg = built.chambers.get(chamber) else continue
    <g class="droppings" data-peg={peg.name()} transform="{corner(chamber, peg)} translate(0 -4)">
      for i, (x, y) in heap[..min(3 * Int(nights), heap.size)] key i {
        <rect
          x="-4.5"
          y="-2.2"
          width="9"
          height="4.4"
          rx="2.2"
          transform="translate({x} {y * 2 / 3}) rotate({i * 41})"
        />
      }
      <path class="whiff" d="M -8 -12 q -5 -6 0 -11 t 0 -11 M 6 -14 q -5 -6 0 -11 t 0 -11"/>
    </g>
  }
}
