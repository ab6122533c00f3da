@import "stet/look";

@palette { color: #a8482a; gray: warm }

:root {
  --radius: 6px;
  --font-heading: "Iowan Old Style", "Palatino Linotype", Palatino, Georgia, "Liberation Serif", serif;
  --paper: light-dark(#fdf9ef, #27211b);
  --thread: #ff7a66;
}

html, body { background: light-dark(#f3ead8, #191512) }
