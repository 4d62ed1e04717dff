.scorecard {
  --background: var(--panel);
  container: scorecard / inline-size;
  display: grid;
  grid-template-columns: minmax(0, 1fr);
  gap: 10px;
  grid-column: 1 / -1;
  padding: 16px;
  border: 1px solid var(--border);
  border-radius: 16px;
  background: var(--panel);
}

header {
  display: flex;
  flex-wrap: wrap;
  align-items: center;
  gap: 8px;
}

h2 { margin-inline-end: auto; font-size: 1.1rem; }
p { color: var(--muted-foreground); font-size: 0.85rem; }
.choices { color: inherit; font-size: 0.95rem; }

.scorecard :global(th) { white-space: normal; font-size: 0.8rem; }

.scorecard :global(tr:has(.chosen)) {
  --row-background: color-mix(in srgb, #efa548 20%, var(--panel));
}

.segmented { flex-wrap: wrap; }
.room, .note { white-space: nowrap; }
.note:not(.chosen), .nothing { color: var(--muted-foreground); }
.chosen { font-weight: 700; }

/* At this width each room is a card, which is shorter with its factors side by side. */
@container scorecard (width <= 48rem) {
  .scorecard :global(tbody tr) {
    display: grid;
    grid-template-columns: repeat(auto-fill, minmax(max(7rem, 24%), 1fr));
    gap: 0 14px;
    padding-inline: 6px;
  }

  .scorecard :global(tbody tr > *) { grid-column: auto; }
  .scorecard :global(td:has(.note)) { grid-column: 1 / -1; }
  .scorecard :global(td:has(.note:empty)) { display: none; }
  .scorecard :global(td:has(.total, .points, .note)) { display: flex; align-items: baseline; gap: 6px; }
  .scorecard :global(td)::before { flex: 1; width: auto; }
}

@container scorecard (48rem < width < 59rem) {
  .scorecard :global(:is(th, td)) { padding-inline: 4px; }
  .room, .note { white-space: normal; }
}
