/* The paper and ink that every screen shares. */
:root {
  --paper: #f8f0dd;
  --sheet: #fffbf0;
  --ink: #33291f;
  --faded: #6b5c49;
  --rule: #dccba6;
  --sea: #17697a;
  --wax: #b23c2a;
  --gold: #ffd866;
  --font-heading: "Iowan Old Style", "Palatino Linotype", Palatino, Georgia, "Liberation Serif", serif;
  --font-code: ui-monospace, "SF Mono", Menlo, Consolas, "DejaVu Sans Mono", monospace;
  --font-size: 15px;
  --radius: 10px;
  --lift: 0 1px 2px #4a35141f, 0 6px 18px #4a351414;
}

body, .light { background: var(--paper); color: var(--ink) }
.light {
  --secondary: #f0e4c6;
  --muted: #f3e9d0;
  --accent: #f0e4c6;
  --border: var(--rule);
  --primary-text: #11586a;
  min-height: 100dvh;
}
h1, h2, h3 { margin: 0; font-family: var(--font-heading); letter-spacing: 0 }
p { margin: 0 }
ul[class], ol[class] { margin: 0; padding: 0; list-style: none }
ul[class] > li, ol[class] > li { margin: 0 }

.eyebrow {
  color: var(--faded);
  font-size: 0.72rem;
  font-weight: 700;
  letter-spacing: 0.12em;
  text-transform: uppercase;
}

@media (prefers-reduced-motion: reduce) {
  *, ::before, ::after { animation: none !important; transition: none !important }
}
