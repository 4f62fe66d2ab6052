@import "stet/look";

@palette { color: #2a4fd0; gray: warm }

:root {
  --font-sans: "Iowan Old Style", "Palatino Linotype", Palatino, Georgia, "Liberation Serif", serif;
  --font-heading: var(--font-sans);
  --font-size: 17px;
  --paper: #f3e9d2;
  --ink: #2a2118;
  --faded-ink: #6d5b41;
  --lapis: #2445c2;
  --gold: #f0cb66;
  --alarm: #f58f74;
}

svg text {
  font-family: "Avenir Next", "Segoe UI", system-ui, "Liberation Sans", sans-serif;
  font-weight: 700;
  text-anchor: middle;
  dominant-baseline: central;
}
