.help { width: min(40rem, 100vw - 24px); max-width: none; }
header { display: flex; align-items: center; justify-content: space-between; }
p, ol, ul { margin-block: 10px; }
li + li { margin-top: 6px; }
