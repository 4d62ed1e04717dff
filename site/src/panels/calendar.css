.tally { font-weight: 700; }
ol { display: grid; gap: 2px; margin: 0; padding: 0; list-style: none; }

li {
  display: grid;
  grid-template-columns: 18px 1fr;
  align-items: start;
  column-gap: 8px;
  margin: 0 -6px;
  padding: 3px 6px;
  border-radius: 8px;
}

li[aria-current="date"] { background: color-mix(in srgb, #efa548 20%, var(--panel)); }
li > :global(svg) { margin-top: 3px; }

.day { display: flex; flex-wrap: wrap; align-items: center; column-gap: 8px; }

small { display: block; line-height: 1.35; }
small, .dish { color: var(--muted-foreground); font-size: 0.82rem; }
.dish { margin-inline-end: auto; }
.missed { color: light-dark(#a8386b, #ff9fc7); }
.star :global(svg) { display: block; width: 20px; height: 20px; fill: #ffcd4a; stroke: #a9772a; }
