.routes { display: grid; gap: 1rem; margin: 0; padding: 0; list-style: none }
.routes > li { display: grid; gap: .375rem; break-inside: avoid }
.route-dates { margin-top: -.25rem; font-size: .875rem }

.road { display: flex; flex-wrap: wrap; gap: .375rem 1.25rem; margin: 0; padding: 0; list-style: none; font-size: .875rem }
.road > li { position: relative; display: flex; align-items: center; gap: .3rem; margin: 0; padding: .125rem .625rem; border-radius: 1rem }
.road > li:not(:last-child)::after { content: ""; position: absolute; inset-inline-start: 100%; top: 50%; width: 1.25rem; border-top: 2px solid var(--border) }
.place, .dry { background: var(--muted); color: var(--muted-foreground) }
.crossing { background: color-mix(in srgb, var(--water) 16%, transparent) }
