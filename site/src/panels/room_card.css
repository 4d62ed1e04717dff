small { display: block; font-size: 0.82rem; line-height: 1.35; }
small:not(.warning, .tonight) { color: var(--muted-foreground); }
.tonight { font-weight: 700; }

.picker { display: grid; grid-template-columns: repeat(3, 1fr); gap: 4px; }

.picker button {
  display: grid;
  justify-items: center;
  align-content: start;
  padding: 6px 2px;
  border-radius: 10px;
  font-size: 0.82rem;
  text-align: center;
  white-space: normal;
}

.picker button:hover { background: var(--muted); }
svg { width: 64px; height: 64px; }

.room-title { display: grid; grid-template-columns: 64px 1fr; align-items: center; gap: 10px; }

.gauge {
  display: grid;
  grid-template-columns: 5.2em 1fr 1.6em;
  align-items: center;
  column-gap: 8px;
}

.gauge meter { width: 100%; }
.gauge b { text-align: end; }
.gauge small { grid-column: 1 / -1; }

.signs, .actions { display: flex; flex-wrap: wrap; align-items: center; gap: 6px; }
.signs > span { width: 100%; }
.signs button, .actions button { flex: 1 1 auto; }
.signs [aria-pressed="true"] { background: var(--primary); color: var(--primary-foreground); }
.actions { padding-top: 10px; border-top: 1px solid var(--border); }
