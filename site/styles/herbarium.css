.herbarium { display: grid; gap: 0.55rem }
.herbarium header { display: flex; flex-wrap: wrap; gap: 0.5rem 2rem; align-items: center; justify-content: space-between; margin-bottom: 0.3rem }
.herbarium progress { width: 16rem; max-width: 100% }

.shelf { display: grid; grid-template-columns: 4.6rem minmax(0, 1fr); gap: 0.3rem; align-items: center }
.shelf h3 { font-size: 1.1rem; font-style: italic }
.mounts { display: grid; grid-template-columns: repeat(6, minmax(0, 1fr)); gap: 0.5rem }

.mount { position: relative; display: flex; gap: 0.5rem; align-items: center; justify-content: start; width: 100%; height: 100%; padding: 0.5rem; border: 1px dashed var(--rule); border-radius: 4px }
.mount .detail { flex: none; width: 4.6rem }
.mount span { display: grid; line-height: 1.2 }
.mount strong { font: 600 1.05rem var(--font-heading) }
.mount small { color: var(--faded); font-size: 0.75rem }

.mount.pressed { border-style: solid; background: var(--paper); box-shadow: 0 1px 2px #4a351426 }
.mount.pressed:hover { background: var(--secondary) }

/* A strip of tape holds each specimen down. */
.mount.pressed::before { content: ""; position: absolute; top: 0.25rem; left: -0.3rem; width: 1.7rem; height: 0.55rem; background: #e2cf9cd0; rotate: -38deg }

.mount.missing { color: var(--faded) }
.mount.missing .detail { filter: grayscale(1) sepia(0.5) brightness(0.7); opacity: 0.33 }
.mount.held { border-color: #c9a02e; background: #fff4cf }

.triumph { display: flex; flex-wrap: wrap; gap: 1rem 3rem; align-items: center; justify-content: center; margin-bottom: 1rem; border: 5px double #c9a02e }
.triumph > :last-child { display: grid; gap: 0.6rem; max-width: 30rem }
.frame .triumph h2 { font-size: 2rem; line-height: 1.1 }
.wreath { position: relative; width: 18rem; max-width: 100%; aspect-ratio: 1 }
.wreath > div { position: absolute; inset: 0 37% }

@media (width < 76rem) {
  .mount { flex-direction: column; gap: 0.2rem; text-align: center }
}

@media (width < 44rem) {
  .shelf { grid-template-columns: minmax(0, 1fr) }
  .mounts { grid-template-columns: repeat(3, minmax(0, 1fr)) }
}
