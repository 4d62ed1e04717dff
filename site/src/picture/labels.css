.labels { pointer-events: none; }
text { font: 700 15px var(--font-sans); text-anchor: middle; }

.sign rect { fill: #fffdf5; stroke: #8a6236; stroke-width: 2; }
.sign circle { fill: #d6453d; }
.sign text { fill: #553a1c; }

.paw-mark :is(rect, polygon) { fill: #a8386b; stroke: white; stroke-width: 2; }
.paw-mark.agreed :is(rect, polygon) { fill: #2c7d46; }
.paw-mark path { stroke: white; stroke-width: 4; stroke-linecap: round; stroke-linejoin: round; }
.paw-mark text { fill: white; font-size: 14px; }

/* The picture is small on a phone, so its words are made larger. */
@media (max-width: 40rem) {
  .sign { scale: 1.3; }
  .paw-mark { scale: 1.3; translate: 14px 6px; }
}
