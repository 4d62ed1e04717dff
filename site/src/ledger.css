.ledger {
  display: flex;
  flex-wrap: wrap;
  column-gap: 0.3em;
  color: var(--muted-foreground);
  font-size: 0.8rem;
}

.ledger b { color: var(--foreground); font-variant-numeric: tabular-nums; }
