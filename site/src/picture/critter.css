.critter { --line: #6b4020; --belly: #fff6e8; --skin: #f7a8a8; --eye: #24150d; }
.biscuit { --fur: #efa548; }
.pip { --fur: #d3b184; }
.duchess { --fur: #f6e6cd; --line: #8d6e4b; }
.pepper { --fur: #56505c; --line: #211d26; --belly: #ddd6dc; --eye: #000; }
.waffles { --fur: #b06c38; --line: #4f2d14; }
.clover { --fur: #bcc0c9; --line: #50545f; }

.fur, .cheek, .ear { stroke: var(--line); stroke-width: 1.8; }
.fur { fill: var(--fur); }
.belly, .cheek { fill: var(--belly); }
.cheek { stroke-dasharray: 0 6 52 42; stroke-linecap: butt; }
.blush { fill: var(--skin); opacity: 0.6; }
.band { fill: none; }
.waffles .band { fill: var(--belly); }
.ear, .skin, .paw { fill: var(--skin); }
.paw, .skin { stroke: var(--line); stroke-width: 1.2; }
.eye { fill: var(--eye); }
.eyelid, .whiskers { fill: none; stroke: var(--line); stroke-linecap: round; }
.eyelid { stroke-width: 2; }

.scurrying .body { animation: bob 0.16s infinite alternate; }
.scurrying .near { animation: stride 0.11s infinite alternate; }
.scurrying .far { animation: stride 0.11s infinite alternate-reverse; }
.busy .body { animation: nod 0.14s infinite alternate; }
.straining { animation: stride 0.08s infinite alternate; }
.asleep .body { transform-origin: 0 18px; animation: breathe 1.5s ease-in-out infinite alternate; }

.snore {
  font: 700 20px var(--font-sans);
  fill: white;
  stroke: #4a3b6b;
  stroke-width: 3;
  paint-order: stroke;
  animation: drift 3s linear infinite;
}

.snore.later { animation-delay: -1.5s; }

@keyframes bob { to { translate: 0 -2px; } }
@keyframes nod { to { rotate: 6deg; } }
@keyframes breathe { to { scale: 1.02 1.07; } }
@keyframes stride { from { translate: -3px 0; } to { translate: 3px 0; } }

@keyframes drift {
  from { opacity: 0; }
  25% { opacity: 1; }
  to { opacity: 0; translate: 16px -30px; }
}
