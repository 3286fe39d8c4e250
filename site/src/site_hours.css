.flood { padding: 0 1rem; border: 1px solid var(--border); border-radius: var(--radius); background: var(--card) }
.flood > summary { display: flex; align-items: center; gap: .75rem; padding-block: .875rem; font-weight: 600 }
.flood > summary > :first-child { flex: 1 }
.flood > .stack { padding-block: .5rem 1rem }
