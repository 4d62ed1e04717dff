rect { fill: transparent; stroke-width: 3; outline: none; }

.peg-handle.taken { cursor: grab; }
.peg-handle.selected { stroke: #553a1c; stroke-dasharray: 9 7; }
.peg-handle:focus-visible { stroke: #1d4ed8; stroke-width: 5; }

.laying rect { cursor: crosshair; }
.laying .gap-handle:not(.taken) { stroke: #8a623655; stroke-width: 2; stroke-dasharray: 5 6; }

.hanging .peg-handle:not(.taken) {
  cursor: pointer;
  fill: #fff3;
  stroke: #8a623688;
  stroke-dasharray: 5 7;
}

.removing .taken { cursor: pointer; }

@media (hover: hover) {
  .peg-handle.taken:hover { fill: #fff2; }
  .laying .gap-handle:hover, .hanging .peg-handle:hover { fill: #fff8; }
  .removing .taken:hover { fill: #d6453d44; stroke: #d6453d; }
}
