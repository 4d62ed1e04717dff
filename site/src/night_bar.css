.night-bar { display: flex; align-items: center; gap: 8px; min-height: var(--toolbar-height); }
.night-bar input { flex: 1; min-width: 0; }
.night-bar time { margin-inline: 6px; font-size: 1.2rem; font-weight: 700; }
