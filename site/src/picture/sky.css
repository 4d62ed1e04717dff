.full_moon { --tint: #dfe6ff; --ink: #4f5bb5; }
.door_ajar { --tint: #5cc3e6; --ink: #14688a; }
.visitors { --tint: #f0806a; --ink: #a3321a; }
.window_open { --tint: #6fd6b0; --ink: #16704f; }
.hall_light { --tint: #ffe14d; --ink: #8a6400; }
.storm { --tint: #5a6a8c; --ink: #2c3854; }

.weather { color: var(--ink); }

rect {
  fill: var(--tint);
  fill-opacity: 0.45;
  stroke: currentColor;
  stroke-width: 4;
  stroke-dasharray: 14 9;
}

.full_moon rect { fill-opacity: 0.7; }
.weather :global(svg) { width: 24px; height: 24px; }

:global(.at-night) .weather { color: color-mix(in srgb, var(--tint) 60%, white); }
:global(.at-night) .weather rect { fill-opacity: 0.25; }
