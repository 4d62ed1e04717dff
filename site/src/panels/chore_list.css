.chores { display: grid; gap: 8px; outline: none; }
.chore { display: flex; align-items: center; justify-content: space-between; gap: 12px; }
.spotless { display: flex; align-items: center; gap: 8px; padding-block: 8px; font-weight: 700; }
.advice { color: var(--muted-foreground); font-size: 0.88rem; }
