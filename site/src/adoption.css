.adoption { width: min(58rem, 100vw - 24px); max-width: none; }

.hamsters {
  display: grid;
  grid-template-columns: repeat(auto-fill, minmax(15rem, 1fr));
  gap: 10px;
}

.hamster {
  display: grid;
  align-content: start;
  justify-items: center;
  gap: 4px;
  padding: 4px 14px 14px;
  border: 2px solid var(--border);
  border-radius: 14px;
  background: var(--panel);
  font-size: 0.88rem;
  text-align: center;
  white-space: normal;
}

.hamster:hover, .hamster[aria-current="true"] { border-color: var(--primary); }
.hamster b { font-size: 1.15rem; }
.hamster small { color: var(--muted-foreground); }
.records { display: flex; flex-wrap: wrap; justify-content: center; gap: 4px; }
.records:empty { display: none; }
.face { width: 96px; margin-block: -8px -14px; }
footer { display: flex; flex-wrap: wrap; justify-content: space-between; gap: 8px; }
