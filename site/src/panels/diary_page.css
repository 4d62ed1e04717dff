ol { max-height: 27rem; margin: 0; padding: 0; overflow-y: auto; list-style: none; }
li { margin: 0; }

li button {
  display: grid;
  grid-template-columns: 3.2em 1fr;
  align-items: baseline;
  gap: 6px;
  width: 100%;
  padding: 3px 4px;
  border-radius: 6px;
  font-size: 0.88rem;
  text-align: start;
  white-space: normal;
}

li button:hover { background: var(--muted); }

.when { color: var(--muted-foreground); font-variant-numeric: tabular-nums; }
.trouble .what { color: light-dark(#a8386b, #ff9fc7); }
