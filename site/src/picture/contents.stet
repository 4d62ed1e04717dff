// What lies about in a home: seeds, bedding, droppings and the potty.
import ../rules/parts { Chamber }
import ../rules/plan { Plan }
import ../rules/stock { Stock }
import ./places

// Where each item of a heap goes, from the middle of its base outward. A larger heap shows no more.
const heap: List<(Int, Int)> = [
  (0, 0), (8, 0), (-8, 0), (4, -6), (-4, -6), (16, 0), (-16, 0), (12, -6), (-12, -6), (0, -12),
  (8, -12), (-8, -12), (4, -18), (-4, -18), (0, -24),
]

// The layers, from back to front. The hamster is drawn after them, so that she lies in her bedding.
pub view Contents(built: Plan, bedding: Stock, seeds: Stock, droppings: Map<Chamber, u8>) {
  <Bedding built={built} bedding={bedding}/>
  <Potty built={built}/>
  <Seeds built={built} seeds={seeds}/>
  <Droppings built={built} droppings={droppings}/>
}

view Bedding(built: Plan, bedding: Stock) {
  for peg, count in bedding.piles key peg.name() {
    <g class="tufts" data-peg={peg.name()} transform={places.of(:bedding, built, peg)}>
      for i, (x, y) in heap[..min(count, heap.size)] key i {
        <path
          class="tuft"
          transform="translate({x * 3 / 2} {y * 3 / 2}) rotate({i * 50})"
          d="M -8 3 a 5 5 0 0 1 1 -9 a 5 5 0 0 1 9 -2 a 5 5 0 0 1 6 7 a 5 5 0 0 1 -6 7 a 6 6 0 0 1 -10 -3"
        />
      }
    </g>
  }
}

view Seeds(built: Plan, seeds: Stock) {
  <g class="dish" transform={places.of(:dish, built, built.cage())}>
    <Heap count={seeds.dish}/>
    <path class="bowl" d="M -22 1 H 22 L 17 13 H -17 Z"/>
    if seeds.dish > 0 { <Count count={seeds.dish}/> }
  </g>
  for peg, count in seeds.piles key peg.name() {
    <g class="pile" class.in-tube={built.chamber_at(peg) is none} data-peg={peg.name()}>
      <g transform={places.of(:seed_heap, built, peg)}><Heap count={count}/></g>
      <g transform={places.of(:seed_count, built, peg)}><Count count={count}/></g>
    </g>
  }
}

view Heap(count: Int) {
  for i, (x, y) in heap[..min(count, heap.size)] key i {
    <path
      class="seed"
      transform="translate({x} {y}) rotate({i * 67 - 60})"
      d="M 0 -7 C 5 -1 5 6 0 6 S -5 -1 0 -7 V 4"
    />
  }
}

view Count(count: Int) {
  <text class="count" style.--digits={"{count}".size} y="24">"{count}"</text>
}

view Potty(built: Plan) {
  if built.potty is some(room) {
    peg = built.chambers[room]
    <g class="potty" data-peg={peg.name()} transform={places.of(:toilet_corner, built, peg)}>
      <path class="back" d="M -22 0 V -20 Q -22 -31 -11 -28 Q 4 -22 20 -6 V 0 Z"/>
      <ellipse class="litter" cy="-4" rx="19" ry="6"/>
      <path class="front" d="M -23 -5 Q 0 5 23 -5 L 19 10 Q 0 16 -19 10 Z"/>
    </g>
  }
}

view Droppings(built: Plan, droppings: Map<Chamber, u8>) {
  for chamber, nights in droppings key chamber.name {
    peg = built.chambers.get(chamber) else continue
    corner = places.of(:toilet_corner, built, peg)
    <g class="droppings" data-peg={peg.name()} transform="{corner} translate(0 -4)">
      for i, (x, y) in heap[..min(3 * Int(nights), heap.size)] key i {
        <rect
          x="-4.5"
          y="-2.2"
          width="9"
          height="4.4"
          rx="2.2"
          transform="translate({x} {y * 2 / 3}) rotate({i * 41})"
        />
      }
      <path class="whiff" d="M -8 -12 q -5 -6 0 -11 t 0 -11 M 6 -14 q -5 -6 0 -11 t 0 -11"/>
    </g>
  }
}
