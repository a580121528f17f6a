dialog { background: var(--sheet); color: var(--ink) }
dialog::backdrop { background: #1d3a44a8 }
:root:has(:modal) { overflow: hidden }

.popup[open] { display: grid; gap: 0.8rem; align-content: start; width: 31rem; max-width: calc(100vw - 1rem) }
.popup[open].roomy { width: 40rem }
.popup > * { margin: 0 }
.popup > header { display: flex; flex-wrap: nowrap; gap: 1rem; align-items: center; justify-content: space-between }
.popup > header button { flex: none }
.popup > header h2 { margin: 0; font-size: 1.5rem }
.popup ul.mother { padding: 0.1rem 0.8rem; border-radius: var(--radius); background: var(--paper) }

.almanac section { gap: 0.1rem }
.almanac h3 { font-size: 1.15rem }
.bad-copy { flex-basis: 100%; order: -1 }

/* A refusal would otherwise push the buttons out of sight. */
.almanac .row:has(.bad-copy) { position: sticky; bottom: 0; background: var(--sheet); box-shadow: 0 1.5rem var(--sheet) }

.packets { display: grid; grid-template-columns: repeat(3, minmax(0, 1fr)); gap: 0.7rem }
.packet { display: flex; flex-direction: column; gap: 0.4rem; align-items: center; padding: 0.8rem; border: 1px solid var(--rule); border-radius: 4px; outline: 1px solid var(--rule); outline-offset: -5px; background: var(--paper); text-align: center }
.packet .bloom { max-width: 9rem }
.packet strong { font: 600 1.02rem / 1.2 var(--font-heading) }
.packet .labels { flex: 1; place-content: start center }

@media (width < 40rem) {
  .popup[open] { padding: 0.8rem }
  .packets { gap: 0.3rem }
  .packet { padding: 0.6rem 0.45rem }
  .packet strong { font-size: 0.9rem }
  .packet button { padding-inline: 0.5rem; font-size: 0.78rem }
}
