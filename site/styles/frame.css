.frame { max-width: 84rem; margin: auto; padding: 0 1.5rem 2rem }

.masthead { display: flex; gap: 0.5rem 1.5rem; align-items: center; justify-content: space-between; padding: 0.7rem 0 }
.title, .calendar { display: flex; gap: 0.7rem; align-items: center }
.title .barrel { flex: none; width: 2.4rem }
.title h1 { font-size: 1.45rem; line-height: 1.1 }
.calendar p { text-align: right; white-space: nowrap }
.day { font: italic 1.2rem / 1.1 var(--font-heading) }
.tally { color: var(--faded); font-size: 0.78rem }

.masthead [role=tablist] { gap: 0.15rem; margin: 0; padding: 0.25rem; border: 0; border-radius: 2rem; background: #eadcb9; box-shadow: none }
.masthead [role=tab] { gap: 0.4rem; margin: 0; padding: 0 0.9rem; height: 2.2rem; min-height: 0; border: 0; border-radius: 2rem; color: #54462f; box-shadow: none }
.masthead [role=tab][aria-selected=true] { background: var(--sheet); color: var(--sea); box-shadow: 0 1px 3px #4a351440 }
.frame [role=tabpanel] { margin: 0; padding: 0 }

.sheet { --background: var(--sheet); --card: var(--sheet); padding: 1.1rem 1.25rem; border: 1px solid var(--rule); border-radius: 14px; background: var(--sheet); box-shadow: var(--lift) }
.frame h2 { font-size: 1.25rem }
.frame h2 small { color: var(--faded); font: 0.8rem var(--font-sans) }
.aside { color: var(--faded); font-size: 0.9rem }
[tabindex="-1"]:focus { outline: none }

.unsaved { display: flex; gap: 0.75rem; align-items: center; justify-content: center }
.unsaved button { flex: none }
.light > .unsaved { flex: none; margin: 0; border-radius: 0 }

/* The screen scrolls below the warning, which so stays in sight and covers nothing. */
.light:has(> .unsaved) { display: flex; flex-direction: column; height: 100dvh }
.unsaved ~ :is(.frame, .welcome) { position: relative; flex: 1; width: 100%; min-height: 0; overflow-y: auto }

@media (width < 68rem) {
  .masthead { flex-wrap: wrap; column-gap: 0.5rem }
  .title { flex: 1; min-width: 0 }
  .masthead [role=tablist] { order: 1; width: 100% }
  .masthead [role=tab] { flex: 1; justify-content: center }
}

@media (width < 40rem) {
  .masthead [role=tablist] { gap: 0; border-radius: 1rem }
  .masthead [role=tab] { flex-direction: column; gap: 0; height: 2.9rem; padding: 0 0.2rem; border-radius: 0.8rem; font-size: 0.75rem }
  .frame { padding-inline: 0.6rem }
  .title h1 { font-size: 1.1rem }
  .title .barrel { width: 1.7rem }
  .title .eyebrow { display: none }
  .title, .calendar { gap: 0.4rem }
  .sheet { padding-inline: 0.8rem }
}
