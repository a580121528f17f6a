.frame { max-width: 84rem; margin: auto; padding: 0 1.5rem 2rem }

.masthead { display: flex; gap: 0.5rem 1.5rem; align-items: center; justify-content: space-between; padding: 0.7rem 0 }
.title, .calendar { display: flex; gap: 0.7rem; align-items: center }
.title .barrel { flex: none; width: 2.4rem }
.title h1 { font-size: 1.45rem; line-height: 1.1 }
.day { font: italic 1.2rem var(--font-heading); white-space: nowrap }

.sheet { padding: 1.1rem 1.25rem; border: 1px solid var(--rule); border-radius: 14px; background: var(--sheet); box-shadow: var(--lift) }
.frame h2 { font-size: 1.25rem }
.frame h2 small { color: var(--faded); font: 0.8rem var(--font-sans) }
.aside { color: var(--faded); font-size: 0.9rem }
[tabindex="-1"]:focus { outline: none }

@media (width < 40rem) {
  .frame { padding-inline: 0.6rem }
  .title h1 { font-size: 1.1rem }
  .title .barrel { width: 1.9rem }
}
