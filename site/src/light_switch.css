.light-switch { grid-column: 1 / -1; min-height: 44px; font-size: 1.05rem; font-weight: 700; }
