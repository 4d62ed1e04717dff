.tuft { fill: #fffdfa; stroke: #c3aee0; stroke-width: 1.6; }
.seed { fill: #f4dd9c; stroke: #4a3520; stroke-width: 1.4; stroke-linejoin: round; }
.bowl { fill: #ee6d5e; stroke: #a8392f; stroke-width: 2.5; stroke-linejoin: round; }
.potty { stroke: #4b3a9e; stroke-width: 2.5; stroke-linejoin: round; }
.potty .back { fill: #d9d0ff; }
.potty .litter { fill: #fffaf0; stroke-width: 1.5; }
.potty .front { fill: #a08ff2; }
.droppings rect { fill: #3a2414; stroke: #d9b98a; stroke-width: 0.8; }
.whiff { fill: none; stroke: #8aa13f; stroke-width: 2.5; stroke-linecap: round; }

.count {
  font: 800 17px var(--font-sans);
  text-anchor: middle;
  fill: #4a3520;
  stroke: #fffaf0;
  stroke-width: 5;
  stroke-linejoin: round;
  paint-order: stroke;
}

/* On a phone a count is as tall as a sign's word. It keeps between the labels above and below it,
   and a long one is squeezed to clear the paw beside it. */
@media (max-width: 40rem) {
  .count { font-size: 30px; stroke-width: 9; scale: min(1, 2.3 / var(--digits)) 1; translate: 0 -4px; }
  .in-tube .count { translate: 0 15px; }
  .dish .count { translate: -5px 5px; }
}
