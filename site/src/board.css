.board { overflow: hidden; border-radius: 16px; box-shadow: 0 2px 10px #0002; }

.board > svg {
  display: block;
  width: 100%;
  touch-action: manipulation;
  user-select: none;
  -webkit-user-select: none;
}

.sleeper { pointer-events: none; }
.dimmed { filter: brightness(0.72) saturate(0.85); }

.turn { --facing: 1; scale: calc(var(--facing) * 1.1) 1.1; transition: rotate 0.1s, scale 0.1s; }
.turn.left { --facing: -1; }
.turn.squeezed { scale: calc(var(--facing) * 1.25) 0.72; }

.thought path { fill: white; stroke: #3a3566; stroke-width: 2; }
.thought text { font: 700 19px var(--font-sans); text-anchor: middle; fill: #3a3566; }

/* On a phone, most of the wall is cropped off, to leave the pegs far enough apart for a finger. */
@media (max-width: 40rem) {
  .board { margin-inline: -10px; border-radius: 0; }
  .board > svg { width: 114%; max-width: none; margin-inline: -7%; }
}
