.agreement {
  display: grid;
  gap: 6px;
  padding: 14px;
  border-radius: 12px;
  background: #2c7d46;
  color: white;
}

h2 { color: inherit; font: italic 700 1.5rem var(--font-heading); }
button { background: white; color: #1d5a31; font-weight: 700; }
