@import "stet/look";

@palette { color: #b4531f; gray: warm }

:root {
  --radius: 10px;
  --font-size: 15px;
  --font-sans: ui-rounded, "Nunito", "Avenir Next", "Segoe UI", system-ui, sans-serif;
  --font-heading: "Iowan Old Style", "Palatino Linotype", Georgia, serif;
  --background: light-dark(#fbf3e4, #1a1a2e);
  --panel: light-dark(#fffdf8, #25253f);
  --popover: var(--panel);
  --border: light-dark(#e6dbc6, #3b3b5c);
  --secondary: light-dark(#f1e8d6, #2b2b48);
  --muted: var(--secondary);
  --toolbar-height: 48px;
}

html, body { background: var(--background); transition: background-color 0.8s; }

h1, h2, h3, p { margin: 0; }
.portrait { display: block; }

@media (prefers-reduced-motion: reduce) {
  svg * { animation: none !important; }
}
