.agreement {
  display: grid;
  gap: 6px;
  padding: 14px;
  border-radius: 12px;
  background: #2c7d46;
  color: white;
}

h2 { color: inherit; font: italic 700 1.5rem var(--font-heading); }
button { background: white; color: #1d5a31; font-weight: 700; }

.last-star {
  display: flex;
  align-items: center;
  gap: 8px;
  padding: 10px 14px;
  border-radius: 12px;
  background: var(--muted);
  font-weight: 700;
}

.earned { background: #2c7d46; color: white; }
.earned :global(svg) { fill: #ffcd4a; stroke: #ffcd4a; }
