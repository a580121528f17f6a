.welcome {
  display: grid;
  grid-template-columns: minmax(0, 25rem) minmax(0, 1fr);
  gap: 1.5rem 3rem;
  align-items: center;
  max-width: 82rem;
  min-height: 100dvh;
  margin: auto;
  padding: 2rem;
}

.welcome-words { display: grid; gap: 1rem }
.welcome-words .barrel { width: 4.5rem }
.welcome h1 { font-size: clamp(2.2rem, 4vw, 3.2rem); line-height: 1 }
.welcome .lead { color: var(--sea); font: italic 1.35rem / 1.3 var(--font-heading) }
.welcome .scene { aspect-ratio: 10 / 7 }

.landfall { display: grid; gap: 0.4rem; margin-top: 0.5rem; padding-top: 1.2rem; border-top: 1px solid var(--rule) }
.landfall h2 { margin-bottom: 0.4rem; font-size: 1.7rem }

.wild-plants { position: absolute; inset: auto 10% 11%; display: grid; grid-template-columns: repeat(3, 1fr); gap: 3% }
.wild-plants li { display: grid; justify-items: center; align-content: start; font-size: max(0.7rem, 2cqw) }
.wild-plants li:nth-child(2) { translate: 0 -12% }

@media (width < 56rem) {
  .welcome { grid-template-columns: minmax(0, 1fr); align-content: start; padding: 1rem }
  .welcome .scene { order: -1 }
  .welcome-words .barrel { display: none }
}
