@import "stet/look";

@palette { color: #a8482a; gray: warm }

:root {
  --radius: 6px;
  --font-heading: "Iowan Old Style", "Palatino Linotype", Palatino, Georgia, "Liberation Serif", serif;
  --paper: light-dark(#fdf9ef, #27211b);
  --background: var(--paper);
  --edge: light-dark(#dfd0b4, #3d3329);
  --thread: #ff7a66;
}

html, body { background: light-dark(#f3ead8, #191512) }

.panel {
  display: grid;
  grid-template-columns: minmax(0, 1fr);
  gap: 10px;
  padding: 14px 16px;
  border: 1px solid var(--edge);
  border-radius: 8px;
  background: var(--paper);
}

h2, h3 { font-family: var(--font-heading) }
.panel h2 { margin: 0; font-size: 1.15rem }
