.wall { fill: #bfdcc9; }
.skirting, .door-frame { fill: #fbf5e9; stroke: #d9ccb4; stroke-width: 2; }
.board-shadow { fill: #2c3a30; opacity: 0.18; }
.pegboard { fill: #f0d9b0; stroke: #cfa56b; stroke-width: 8; }
.door { fill: #d98862; }
.door-panels { fill: none; stroke: #b96c49; stroke-width: 5; }
.doorknob { fill: #ffd66b; stroke: #a9772a; stroke-width: 2; }
.door-gap { fill: #40312b; }
.sky { fill: #9fd8f7; }
.sun { fill: #ffd84d; }
.moon { fill: #fdf6d8; opacity: 0; }
.hill { fill: #7dbb6e; }

.window-frame {
  fill: none;
  stroke: #fffaf0;
  stroke-width: 11;
  stroke-linejoin: round;
  stroke-linecap: round;
}

.coordinate { font: 700 16px var(--font-sans); text-anchor: middle; fill: #6b5a3e; }
.nightfall { fill: #14163a; opacity: 0; }

.nightfall, .sky, .sun, .moon, .hill, .beam, .window-frame {
  transition: opacity 0.8s, fill 0.8s, stroke 0.8s;
}

:global(.at-night) .nightfall { opacity: 0.84; }
:global(.at-night) .coordinate { fill: #9fa3cf; }
:global(.at-night) .breeze { opacity: 0.4; }
:global(.at-night) .sky { fill: #232a68; }
:global(.at-night) .sun { opacity: 0; }
:global(.at-night) .moon { opacity: 1; }
:global(.at-night) .hill { fill: #17323f; }
:global(.at-night) .beam { opacity: 0.25; }
:global(.at-night) .window-frame { stroke: #7479a6; }

.breeze path {
  fill: none;
  stroke: white;
  stroke-width: 3.5;
  stroke-linecap: round;
  stroke-dasharray: 190 70;
  opacity: 0.55;
  animation: blow 5s linear infinite;
}

@keyframes blow {
  to { stroke-dashoffset: -520; }
}

.string { fill: none; stroke: #6b5a3e; stroke-width: 2.5; }
.color-0 { fill: #ee6d5e; }
.color-1 { fill: #ffcd4a; }
.color-2 { fill: #35b0a6; }
.color-3 { fill: #8a7bd8; }
.confetti { transform-box: fill-box; transform-origin: center; animation: fall 2.6s ease-in; }

@keyframes fall {
  to { translate: 40px 780px; rotate: 620deg; }
}

@media (max-width: 40rem) {
  .coordinate { font-size: 24px; }
}
