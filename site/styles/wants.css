.list-heading { display: flex; gap: 0.7rem; align-items: center }
.list-heading .stamp { flex: none; width: 4.2rem }
.list-heading h3 { font-size: 1.2rem }

.forms { display: grid; grid-template-columns: repeat(auto-fill, minmax(6.6rem, 1fr)); gap: 0.3rem }
.form { display: flex; gap: 0.35rem; align-items: center; padding: 0.25rem 0.3rem; border: 1px solid var(--rule); border-radius: 4px; background: var(--paper); font-size: 0.8rem; line-height: 1.15 }
.form .detail { flex: none; width: 2.3rem }

.mail .pinboard { grid-template-columns: minmax(0, 1fr) }
.pinboard header, .outgoing header { display: flex; gap: 0.5rem; align-items: center; justify-content: space-between }
.pinboard header button, .outgoing header button { flex: none }
.pinboard select { width: 100%; background-color: #fff }
.pinboard h4 { margin: 0 0 0.25rem; font: 600 1.02rem var(--font-heading) }
.pinboard h4 small { color: var(--faded); font: 0.8rem var(--font-sans) }

.ready .form { border-color: var(--sea); background: #e3f1f0 }
.sent .forms { grid-template-columns: repeat(auto-fill, minmax(16rem, 1fr)) }
.sent .form > div { flex: 1; min-width: 0 }
.sent .logged { justify-content: space-between }
.sent .code { font-size: 0.85rem; user-select: all }
.not-ready .form, .not-here .form { border-style: dashed }
.not-here .form { background: none; color: var(--faded) }
.not-here .detail { opacity: 0.6 }

.held-back { padding: 0.6rem 0.8rem; border: 1px dashed #c9a02e; border-radius: var(--radius); background: #fff4cf }
.bundled .code { font-size: 0.9rem; user-select: all }
