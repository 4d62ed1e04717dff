.scorecard {
  --background: var(--panel);
  display: grid;
  grid-template-columns: minmax(0, 1fr);
  gap: 10px;
  grid-column: 1 / -1;
  padding: 16px;
  border: 1px solid var(--border);
  border-radius: 16px;
  background: var(--panel);
}

header {
  display: flex;
  flex-wrap: wrap;
  align-items: center;
  gap: 8px;
}

h2 { margin-inline-end: auto; font-size: 1.1rem; }
p { color: var(--muted-foreground); font-size: 0.85rem; }
.choices { color: inherit; font-size: 0.95rem; }

.scorecard :global(th) { white-space: normal; font-size: 0.8rem; }

.scorecard :global(tr:has(.chosen)) {
  --row-background: color-mix(in srgb, #efa548 20%, var(--panel));
}

.segmented { flex-wrap: wrap; }
.room, .note { white-space: nowrap; }
.note:not(.chosen), .nothing { color: var(--muted-foreground); }
.chosen { font-weight: 700; }
