.list-heading { display: flex; gap: 0.7rem; align-items: center }
.list-heading .stamp { flex: none; width: 4.2rem }
.list-heading h3 { font-size: 1.2rem }

.forms { display: grid; grid-template-columns: repeat(auto-fill, minmax(6.6rem, 1fr)); gap: 0.3rem }
.form { display: flex; gap: 0.35rem; align-items: center; padding: 0.25rem 0.3rem; border: 1px solid var(--rule); border-radius: 4px; background: var(--paper); font-size: 0.8rem; line-height: 1.15 }
.form .detail { flex: none; width: 2.3rem }
