.toolbar {
  display: flex;
  flex-wrap: wrap;
  align-items: center;
  gap: 6px;
  min-height: var(--toolbar-height);
}

.history { display: flex; margin-inline-start: auto; }

.tool {
  min-height: 42px;
  padding-inline: 11px;
  border: 2px solid var(--border);
  background: var(--panel);
}

.tool[aria-pressed="true"] {
  border-color: var(--primary);
  background: color-mix(in srgb, var(--primary) 14%, var(--panel));
}

.swatch { width: 20px; border: 2px solid; border-radius: 4px; }
.swatch.wide { height: 18px; border-color: #1f8f8a; background: #c4f1ea; }
.swatch.narrow { height: 10px; border-color: #cf6420; background: #ffdfbd; }

.left {
  min-width: 2ch;
  color: var(--muted-foreground);
  font-variant-numeric: tabular-nums;
  font-weight: 700;
}

.tray { display: flex; flex-wrap: wrap; align-items: center; gap: 4px; }
.tray > span { margin-inline: 8px 4px; font-size: 0.85rem; }
.tray .tool { padding: 1px 3px; border-style: dashed; }
.tray svg { width: 36px; height: 36px; }

@media (max-width: 40rem) {
  .toolbar { gap: 4px; }
  .toolbar > .tool { flex: 1 1 auto; gap: 4px; padding-inline: 4px; font-size: 0.8rem; }
  .swatch { width: 14px; }
  .tray { flex: 1 1 60%; }
  .tray > span { margin-inline-start: 0; }
}

/* The look gives a chosen button the theme's text color, so the rest has to be the theme's too. */
@media (forced-colors: active) {
  .tool[aria-pressed="true"] { border-color: Highlight; background: Highlight; color: HighlightText; }
  [aria-pressed="true"] .left { color: inherit; }
  [aria-pressed="true"] .swatch { forced-color-adjust: none; border-color: currentcolor; background: none; }
}
