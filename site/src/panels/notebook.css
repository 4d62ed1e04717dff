.sections { justify-content: space-between; gap: 0 4px; }

.leaf { display: grid; grid-template-columns: minmax(0, 1fr); gap: 8px; margin: 0; padding: 0; }

.leaf :global(h3) {
  margin-top: 6px;
  color: var(--muted-foreground);
  font: 700 0.75rem var(--font-sans);
  letter-spacing: 0.06em;
  text-transform: uppercase;
}

.due {
  min-width: 1.4em;
  border-radius: 1em;
  background: #a8386b;
  color: white;
  font-size: 0.78rem;
  font-weight: 700;
  line-height: 1.4em;
  text-align: center;
}
