/* The island in its sea. Whatever stands on it is laid over the picture. */
.scene {
  position: relative;
  isolation: isolate;
  container-type: inline-size;
  overflow: hidden;
  border-radius: 18px;
  box-shadow: var(--lift);
}

.seascape { position: absolute; inset: 0; z-index: -1; width: 100%; height: 100% }
.gulls, .waves, .tufts { fill: none; stroke-width: 2.5; stroke-linecap: round }
.gulls { stroke: #4d6b78 }
.waves { stroke: #e4fbf7; opacity: 0.7 }
.tufts { stroke: #a3bd6c }
.surf { fill: none; stroke: #e4fbf7; stroke-width: 22; opacity: 0.65 }

.tag {
  padding: 0.15em 0.7em;
  border: 1px solid var(--rule);
  border-radius: 5px;
  background: var(--sheet);
  font-family: var(--font-heading);
  font-style: italic;
  line-height: 1.25;
  text-align: center;
}

.scene .head { animation: unfurl 1.1s cubic-bezier(0.2, 1.2, 0.4, 1) }

@keyframes unfurl {
  from { scale: 0.15; rotate: -70deg }
}
