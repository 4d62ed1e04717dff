.darkness { --tint: #3d3470; }
.draft { --tint: #17699e; }
.traffic { --tint: #b23c17; }
.distance { --tint: #3f6b1f; }

.lenses { display: flex; flex-wrap: wrap; align-items: center; gap: 4px; }
.lenses span { margin-inline-end: 4px; font-size: 0.85rem; }
.lenses button { border: 1px solid var(--border); background: var(--panel); }
.lenses [aria-pressed="true"] { background: var(--tint); color: white; }

.readings { pointer-events: none; }
circle { fill: var(--tint); stroke: white; stroke-width: 3; }
text { font: 800 27px var(--font-sans); text-anchor: middle; fill: white; }

.bonus {
  font-size: 22px;
  fill: var(--tint);
  stroke: #fffaf0;
  stroke-width: 5;
  stroke-linejoin: round;
  paint-order: stroke;
}

@media (max-width: 40rem) {
  .lenses { flex: 1 1 100%; }
  .lenses button { flex: 1 1 auto; padding-inline: 4px; font-size: 0.8rem; }
}
