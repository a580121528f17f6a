/* The scene is kept narrow enough for both rows of beds to show in a short window. */
.garden { display: grid; grid-template-columns: minmax(0, max(44rem, (100dvh - 8.5rem) * 10 / 7)) minmax(22rem, 1fr); gap: 0.75rem 1.25rem }
.garden .scene { aspect-ratio: 10 / 7 }

.hint { display: flex; gap: 0.6rem; align-items: center; min-height: 2.6rem; padding: 0.3rem 1rem; border-radius: 12px; background: #e1eedf; color: #17495a; font: italic 1.08rem / 1.25 var(--font-heading) }
.hint svg { flex: none }
.dawn { position: absolute; inset: 0; z-index: 2; background: #141c4a; opacity: 0; pointer-events: none; animation: dawn 1.1s ease-in-out }

/* The tin takes its height from the scene beside it, and scrolls. */
.tin { grid-area: 1 / 2 / 3; display: grid; gap: 1.1rem; align-content: start; contain: size; overflow-y: auto }
.tin section, dialog section { display: grid; gap: 0.4rem }

.tin .link, dialog .seeds .link { justify-self: start; font-size: 0.85rem }

.landmark { position: absolute; padding: 0; background: none; transition: scale 0.2s }
.landmark:hover { scale: 1.07 }
.landmark svg { display: block; width: 100%; height: auto }
.on-shore { top: 35%; left: 2.8%; z-index: 1; width: 8.5% }
.at-anchor { top: 4%; right: 1.5%; width: 14.5%; animation: sail-in 2s ease-out }

.beds { position: absolute; inset: auto 9% 4.5%; display: grid; grid-template-columns: repeat(4, 1fr); gap: 0 2% }
.bed { position: relative; display: grid; grid-template-rows: auto 1.9rem; justify-items: center; align-items: center; min-width: 0 }
.bed > :first-child { width: 15.5cqw }
.plot { display: block; width: 100%; overflow: visible }
.bed > .plot { width: 15.5cqw }

.bed > .plain { position: relative; padding: 0; background: none; transform-origin: 50% 95%; transition: rotate 0.3s, scale 0.3s }
.bed > .plain:hover { rotate: 2deg; scale: 1.04 }
.promise { position: absolute; right: 0; bottom: 6%; display: grid; place-content: center; width: 1.4rem; height: 1.4rem; border: 1px solid #a9821a; border-radius: 50%; background: var(--gold); font-size: 0.85rem }

.chore { min-height: 1.8rem; height: 1.8rem; padding: 0 0.75rem; border: 1px solid #0003; border-radius: 1rem; background: var(--sheet); color: var(--ink); font-size: 0.85rem; font-weight: 600 }
.chore:hover { filter: brightness(0.95) }
.chore.water { background: #1f6fb5; color: #fff }
.chore.harvest { background: var(--gold) }
.chore.quiet { border-style: dashed; border-color: #44521f99; background: #fff4; color: #44521f }
.waiting { color: #44521f; font: italic 0.95rem var(--font-heading); white-space: nowrap }

.soil ellipse { fill: #a67c4e; transition: fill 0.6s }
.soil ellipse + ellipse { fill: #c69c6a }
.soil.wet ellipse { fill: #4f3622 }
.soil.wet ellipse + ellipse { fill: #6b4a2e }
.soil path { stroke: #0003; stroke-width: 4; stroke-linecap: round }

.seedling { transform-origin: 0 228px; animation: sprout 0.6s ease-out }
.bud { transition: rotate 0.7s }
.bud.thirsty { rotate: 62deg }
.pod path { fill: #e0ac52; stroke: #7a4d14; stroke-width: 3 }
.pod circle { fill: #6b3f16 }
.bee { translate: 76px -76px; scale: 1.3; animation: land 1.2s ease-out }

@keyframes sail-in { from { translate: 130% 0 } }
@keyframes dawn { 20% { opacity: 0.7 } }
@keyframes sprout { from { scale: 0 } }
@keyframes land { from { translate: 240px -200px; opacity: 0 } 60% { translate: 20px -20px } }

@media (width < 62rem) {
  .garden { grid-template-columns: minmax(0, 1fr) }
  .tin { grid-area: auto; contain: none }
}

@media (width < 40rem) {
  .garden .scene { aspect-ratio: 2 / 3 }
  .on-shore { top: 22%; left: 3%; width: 15% }
  .at-anchor { top: 8%; width: 28% }
  .beds { inset-inline: 1%; bottom: 5%; gap: 0.4rem 0 }
  .bed > :first-child, .bed > .plot { width: 23cqw }
  .chore { gap: 0.2rem; padding: 0 0.5rem; font-size: 0.78rem }
  .waiting { font-size: 0.85rem }
}
