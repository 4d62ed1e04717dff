/* The page is no wider than lets the whole board fit in the window's height. */
.page {
  --side: 350px;
  max-width: clamp(1000px, (100dvh - 200px) * 1140 / 720 + var(--side) + 60px, 1600px);
  margin-inline: auto;
  padding: 12px 20px 32px;
}

header { display: flex; align-items: center; gap: 8px 12px; margin-bottom: 10px; }
h1 { font-size: 1.75rem; }

.tagline {
  flex: 1;
  padding-top: 6px;
  color: var(--muted-foreground);
  font: italic 1.05rem var(--font-heading);
}

.unreadable { margin-bottom: 10px; }

main {
  display: grid;
  grid-template-columns: minmax(0, 1fr) var(--side);
  gap: 20px;
  align-items: start;
}

.stage, aside { display: grid; grid-template-columns: minmax(0, 1fr); gap: 8px; }

.caption { min-height: 1.5em; font-weight: 600; }

.readouts {
  display: flex;
  flex-wrap: wrap;
  align-items: center;
  justify-content: space-between;
  gap: 8px 16px;
}

.hint { font-weight: 400; }

.resident { display: grid; grid-template-columns: 60px 1fr; align-items: center; gap: 6px 12px; }
.resident h2 { font-size: 1.4rem; }
.resident p { color: var(--muted-foreground); font-size: 0.9rem; }

aside {
  gap: 12px;
  padding: 14px 16px 16px;
  border: 1px solid var(--border);
  border-radius: 16px;
  background: var(--panel);
}

@media (max-width: 56rem) {
  main { grid-template-columns: minmax(0, 1fr); gap: 12px; }
  h1 { flex: 1; }
  .tagline { display: none; }
}

@media (max-width: 40rem) {
  .page { padding-inline: 10px; }
  header { gap: 0; margin-bottom: 4px; }
  h1 { font-size: 1.35rem; }
  .caption { min-height: 3em; font-size: 0.9rem; }
}
