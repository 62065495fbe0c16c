@import "stet/look";

@palette { color: #f0762b; gray: warm }

:root {
  --font-heading: "Iowan Old Style", "Palatino Linotype", Palatino, Georgia, serif;
  --font-digits: ui-monospace, Menlo, Consolas, monospace;
  --safelight: #ff8a4c;
  --paper: #fafafa;
}

h1, h2 { font-family: var(--font-heading); font-weight: 500; }
dialog h2 { font-size: 1.4rem; }
h1, h2, h3, p, figure { margin: 0; }

h3, legend, figcaption {
  color: var(--muted-foreground);
  font: 600 0.72rem/1.4 var(--font-sans);
  letter-spacing: 0.08em;
  text-transform: uppercase;
}
