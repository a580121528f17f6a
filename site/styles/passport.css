.popup[open].passport { width: 52rem }

.spread { display: grid; grid-template-columns: repeat(2, minmax(0, 1fr)); border: 6px solid #1c4f5c; border-radius: 14px; background: #1c4f5c }
.leaf {
  display: grid;
  gap: 0.6rem;
  align-content: start;
  padding: 1rem 1.1rem;
  border-radius: 0 8px 8px 0;
  background:
    linear-gradient(to right, #4a351426, transparent 1.2rem),
    repeating-radial-gradient(circle at 50% 115%, #f9f1dc 0 9px, #efe4c8 9px 10px);
}
.leaf h3 { font-family: var(--font-sans) }
.leaf.bearer { border-radius: 8px 0 0 8px; background: #fbf5e4 }
.bearer .portrait { height: 13rem }
.provenance { color: var(--faded); font: italic 1rem var(--font-heading); text-align: center }

.genes { display: grid; gap: 0; margin: 0 }
.genes > div { display: grid; grid-template-columns: 4.5rem 1fr; align-items: baseline; padding: 0.15rem 0; border-top: 1px dotted var(--rule) }
.genes dt { color: var(--faded); font-size: 0.82rem; font-weight: 400 }
.genes dd { margin: 0; font-weight: 600 }
.genes small { color: var(--faded); font-size: 0.88rem; font-weight: 400 }
.genes mark { padding: 0 0.25em; border-radius: 3px; background: var(--gold); color: var(--ink) }

.stamps { display: flex; flex-wrap: wrap; gap: 0.1rem }
.stamp { display: block; width: 5.3rem; overflow: visible; fill: none; stroke: currentColor; opacity: 0.88 }
.stamp text { fill: currentColor; stroke: none; font: 600 10px var(--font-sans); letter-spacing: 0.08em; text-anchor: middle; text-transform: uppercase }
.stamp text.middle { font: italic 700 17px var(--font-heading); letter-spacing: 0; text-transform: none }
.ink-0 { color: #b23c2a }
.ink-1 { color: #1f5fa5 }
.ink-2 { color: #2b7045 }
.ink-3 { color: #70358f }
.ink-4 { color: #8a4a1a }

/* Each plant hangs by a line from the bar that joins it to its mate. */
ul.parents { position: relative; display: grid; grid-template-columns: 1fr 1fr; padding-top: 1.3rem }
.parents::before { content: ""; position: absolute; top: 0.6rem; inset-inline: 25%; height: 0.6rem; border: 1.5px solid #a08d66; border-bottom: 0; border-radius: 8px 8px 0 0 }
.parents::after { content: ""; position: absolute; top: 0; left: 50%; height: 0.6rem; border-left: 1.5px solid #a08d66 }
.pedigree .child { width: 3.4rem; margin: -1.4rem auto 0.1rem }
.ancestor { display: grid; width: 5.6rem; margin: auto; padding: 0.15rem; color: var(--faded); text-align: center }
.parents .parents .ancestor { width: 4.2rem }

@media (width < 44rem) {
  .spread { grid-template-columns: minmax(0, 1fr); gap: 2px }
  .leaf, .leaf.bearer { padding-inline: 0.7rem; border-radius: 8px }
  .bearer .portrait { height: 10rem }

  /* The buttons stay in reach while the pages scroll. */
  .passport > .row { position: sticky; bottom: -0.8rem; gap: 0.3rem; padding: 0.6rem 0; background: var(--sheet) }
}
