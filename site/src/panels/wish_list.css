.blurb {
  font-family: var(--font-heading);
  font-size: 1.12rem;
  font-style: italic;
  line-height: 1.35;
}

.standing { font-weight: 700; }

ul { display: grid; gap: 7px; margin: 0; padding: 0; list-style: none; }
li { display: grid; grid-template-columns: 22px 1fr; gap: 8px; margin: 0; }
small { display: block; color: var(--muted-foreground); font-size: 0.84rem; line-height: 1.35; }
small button { font-size: inherit; }

.mark {
  display: grid;
  place-items: center;
  width: 22px;
  height: 22px;
  border: 2px dashed var(--input);
  border-radius: 50%;
  color: white;
}

.mark :global(svg) { width: 14px; height: 14px; stroke-width: 3.5; }
.met .mark { border: none; background: #2c7d46; }
.unmet .mark { border: none; background: #a8386b; }

.heart { margin-inline-start: 6px; color: #d6453d; }
.heart :global(svg) { display: inline; fill: currentColor; }
