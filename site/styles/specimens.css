/* Rows that stand for a plant, a seed or a jar of pollen. */
.specimen { display: flex; gap: 0.7rem; align-items: center; padding: 0.5rem 0 }
.specimen ~ .specimen { border-top: 1px dashed var(--rule) }
.specimen > button { flex: none }
.thumbnail { flex: none; width: 3.4rem; padding: 0; border-radius: 50% }
button.thumbnail { transition: rotate 0.4s }
button.thumbnail:hover { rotate: 24deg }
.specimen-words { display: grid; flex: 1; min-width: 0; line-height: 1.3 }
.specimen-words strong { font: 600 1.02rem / 1.2 var(--font-heading) }
.specimen-words small { color: var(--faded) }

.pinches { white-space: nowrap }

.labels { display: flex; flex-wrap: wrap; gap: 0.2rem }
.labels:not(:empty) { margin-top: 0.2rem }
.label { padding: 0 0.45em; border: 1px solid #c9a02e; border-radius: 4px; font-size: 0.76rem; line-height: 1.45 }
.label.new { background: var(--gold); font-weight: 600 }
.label.hides { border-style: dashed; background: #fff4cf }
.label.wanted { border-color: var(--sea); background: #d5eae9 }
.label.unseen { border-style: dashed; background: none }
