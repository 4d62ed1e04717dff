.peg { fill: #b88c55; stroke: #8a6236; stroke-width: 2; }

.wide { --wall: #1f8f8a; --ring: #4cc4ba; --inside: #c4f1ea; --bore: 48px; }
.narrow { --wall: #cf6420; --ring: #f79a52; --inside: #ffdfbd; --bore: 26px; }

.tube { fill: none; stroke-linecap: round; }
.tube-wall { stroke: var(--wall); stroke-width: calc(var(--bore) + 8px); }
.tube-inside { stroke: var(--inside); stroke-width: var(--bore); }

.collar rect { fill: var(--ring); stroke: var(--wall); stroke-width: 3; }
.ribs { fill: none; stroke: var(--ring); stroke-width: 2; opacity: 0.5; }
.shine { stroke: white; stroke-width: 4; stroke-linecap: round; opacity: 0.75; }
