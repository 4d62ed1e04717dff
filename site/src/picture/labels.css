.labels { pointer-events: none; }
text { font: 700 16px var(--font-sans); text-anchor: middle; translate: 0 0.33em; }

.sign { rotate: -5deg; translate: 8px 6px; }
.sign :is(rect, polygon) { fill: #fffdf5; stroke: #8a6236; stroke-width: 2; }
.sign circle { fill: #d6453d; }
.sign text { fill: #553a1c; }

.paw-mark rect, .paw-print circle { fill: #a8386b; stroke: white; stroke-width: 2; }
.agreed :is(rect, circle) { fill: #2c7d46; }
.paw-print path { stroke: white; stroke-width: 4.5; stroke-linecap: round; stroke-linejoin: round; }
.paw-mark text { fill: white; }

/* The picture is small on a phone, so each label is as large as its place in the stack. */
@media (max-width: 40rem) {
  .sign, .paw-mark { scale: 1.3; rotate: none; translate: none; }
  .sign circle { display: none; }
  .sign rect, .paw-mark rect { stroke-width: 1; }
  text { font-size: 24px; scale: 0.95 1; translate: 0 0.3em; }
  .bed text { scale: 0.76 1; }
}
