.mail { display: grid; grid-template-columns: repeat(2, minmax(0, 1fr)); grid-template-rows: auto 1fr; gap: 1.25rem }
.mail section { display: grid; gap: 0.6rem; align-content: start }
.mail .outgoing { grid-area: 1 / 2 / span 2 }
.outgoing h3 { font-size: 1.1rem }
.outgoing .specimens { max-height: max(25rem, 70dvh); overflow-y: auto; padding-right: 0.4rem }

.mail .logbook { grid-column: 1 / -1; grid-template-columns: minmax(0, 1fr) }
.logbook header { display: flex; gap: 0.5rem; align-items: center; justify-content: space-between }
.logged { display: flex; gap: 0.6rem; align-items: center; font: 600 1rem var(--font-heading) }
.logged .thumbnail { width: 2.2rem }
.logged .icon { flex: none }
.logbook td { white-space: normal }
.logbook .code { font-size: 0.85rem; user-select: all }

.barrel-words { display: flex; gap: 1.2rem; align-items: center }
.barrel-words .barrel { flex: none; width: clamp(4.5rem, 10vw, 8rem) }
.incoming form { display: grid; gap: 0.4rem; max-width: none; margin: 0 }
.code-entry { display: flex; gap: 0.5rem }
.code-entry input { flex: 1; min-width: 0; height: 2.9rem; background: #fff; font-size: 1.05rem; text-transform: uppercase }
.code-entry button { height: 2.9rem; padding-inline: 1.3rem }
#refusal:not(:empty) { display: grid; gap: 0.4rem; padding: 0.7rem 0.9rem; border-radius: var(--radius); background: #fbe5dc; color: #7d2213 }
.proofread { font-size: 1.15rem; overflow-wrap: anywhere }
.proofread mark { padding: 0 0.15em; border-radius: 3px; background: var(--wax); color: #fff }

/* Its edge is striped like an airmail envelope. */
.postcard {
  display: grid;
  grid-template-columns: 10rem minmax(0, 1fr);
  gap: 0.4rem 1.4rem;
  align-items: center;
  padding: 0.9rem 1.1rem 0.6rem;
  border: 7px solid transparent;
  background:
    linear-gradient(#fbf5e4, #fbf5e4) padding-box,
    repeating-linear-gradient(135deg, #c5523f 0 14px, #fbf5e4 14px 24px, #2d7f96 24px 38px, #fbf5e4 38px 48px) border-box;
  box-shadow: var(--lift);
}
.postcard h3 { margin-bottom: 0.4rem; font-size: 1.35rem }
.postcard .stamps { grid-column: 1 / -1; justify-content: end }
.postcard .stamp { width: 4.8rem }

.code { font-family: var(--font-code); font-weight: 600; letter-spacing: 0.04em }
.code.written { padding: 0.6rem; border: 2px dashed var(--sea); border-radius: var(--radius); background: #fff; color: var(--sea); font-size: clamp(1.1rem, 4.5vw, 1.4rem); text-align: center; user-select: all }

@media (width < 56rem) {
  .mail { grid-template-columns: minmax(0, 1fr) }
  .mail .outgoing { grid-area: auto }
  .outgoing .specimens { max-height: 25rem }
  .logbook .remove, .logbook header button { min-height: 44px }
}

@media (width < 40rem) {
  .postcard { grid-template-columns: minmax(0, 1fr); padding-inline: 0.7rem }
  .postcard .portrait { height: 9rem }
  .postcard .stamp { width: 4.2rem }
}
