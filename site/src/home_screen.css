.site-cards { display: grid; grid-template-columns: repeat(auto-fill, minmax(min(19rem, 100%), 1fr)); gap: 1rem }
.site-card { display: grid; grid-template-rows: auto 1fr auto; gap: 1.25rem; color: inherit; text-decoration: none; overflow-wrap: anywhere }
.site-card:hover { border-color: var(--primary) }
.site-card p { margin: 0 }
.figure { font-size: 1.875rem; font-weight: 700; letter-spacing: -.02em }
