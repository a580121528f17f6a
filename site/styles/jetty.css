.sailor-marguerite { --coat: #d4553f; --skin: #f3c9a5; --hair: #c9c4bd }
.sailor-tobiah     { --coat: #f0b92e; --skin: #e3a982; --hair: #f4f1ea }
.sailor-nkechi     { --coat: #27457e; --skin: #9a6240; --hair: #241a16 }
.sailor-pim        { --coat: #3f9463; --skin: #f8d5b8; --hair: #d9722e }
.sailor-yara       { --coat: #70459c; --skin: #c98f62; --hair: #232040 }
.sailor-anselm     { --coat: #8a6238; --skin: #e9bd96; --hair: #7a6a58 }
.coat { fill: var(--coat) }
.skin { fill: var(--skin) }
.hair { fill: var(--hair) }

.jetty { display: grid; grid-template-columns: minmax(0, 4fr) minmax(0, 3fr); gap: 1rem 1.25rem }
.jetty .sheet { display: grid; gap: 0.6rem; align-content: start }
.jetty .sold-out, .harbor { grid-column: 1 / -1 }

.harbor {
  display: flex;
  gap: 1.3rem;
  align-items: center;
  padding: 0.5rem 2.5rem 0.4rem 1.25rem;
  border-radius: 14px;
  background: linear-gradient(#bfe4ee, #fdf0d2 84%, #2f93ab 84%, #5cc0c2);
  box-shadow: var(--lift);
}
.face { flex: none; width: 7rem; border: 3px solid var(--sheet); border-radius: 50%; box-shadow: var(--lift) }
.hail { display: grid; flex: 1; gap: 0.2rem; padding-bottom: 1.2rem }
.frame .hail h2 { font-size: 1.5rem }
.harbor .ship { flex: none; width: 9.5rem }
.greeting, .pitch, .sold-out { font: italic 1.15rem / 1.35 var(--font-heading) }

.offer h3.eyebrow { margin-top: 0.3rem; font-family: var(--font-sans) }
.offer .postcard { grid-template-columns: 9rem minmax(0, 1fr) auto }
.offer .stamps { grid-column: auto; flex-direction: column }
.price .specimens { max-height: 26rem; overflow-y: auto; padding-right: 0.4rem }
.hold { display: flex; flex-wrap: wrap; gap: 0.5rem 1.5rem }
.hold li { display: flex; gap: 0.5rem; align-items: center; font: 600 1rem var(--font-heading) }
.hold .bloom { width: 2.8rem }

@media (width < 62rem) {
  .jetty { grid-template-columns: minmax(0, 1fr) }
}

@media (width < 40rem) {
  .harbor { gap: 0.8rem; padding: 0.8rem 0.8rem 1rem }
  .harbor .ship { display: none }
  .face { width: 4.5rem }
  .frame .hail h2 { font-size: 1.15rem }
  .greeting { font-size: 1rem }
  .offer .postcard { grid-template-columns: minmax(0, 1fr) }
  .offer .stamps { flex-direction: row }
}
