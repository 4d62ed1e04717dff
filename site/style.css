@import "stet/look";

@palette { color: #b4531f; gray: warm }

:root {
  --radius: 10px;
  --font-size: 15px;
  --font-sans: ui-rounded, "Nunito", "Avenir Next", "Segoe UI", system-ui, sans-serif;
  --font-heading: "Iowan Old Style", "Palatino Linotype", Georgia, serif;
  --background: light-dark(#fbf3e4, #1a1a2e);
  --panel: light-dark(#fffdf8, #25253f);
  --toolbar-height: 48px;
}

html, body { background: var(--background); transition: background-color 0.8s; }

p { margin: 0; }
.portrait { display: block; }

@media (prefers-reduced-motion: reduce) {
  svg * { animation: none !important; }
}
