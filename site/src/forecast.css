.forecast {
  display: grid;
  grid-template-columns: auto 1fr auto;
  align-items: center;
  gap: 8px;
  min-height: 36px;
  padding: 4px 10px;
  border-radius: 10px;
  background: var(--muted);
  font-size: 0.9rem;
}

.changes { font-size: 0.85rem; font-weight: 700; }

@media (max-width: 40rem) {
  .forecast { font-size: 0.82rem; line-height: 1.3; }
  .changes { width: 5.5rem; padding-inline: 2px; text-align: center; white-space: normal; }
}
