@import "stet/look";

/* The blue of floodwater, on the warm grays of a dry wadi. */
@palette { color: #14607a; gray: warm }

:root {
  --water: light-dark(#3d93b8, #5fb0d2);
  --cut-off: light-dark(#b3401f, #ee8660);
}

.account-link { display: flex; align-items: center; gap: .5rem; color: inherit; text-decoration: none }
.account-name { max-width: 12rem; overflow: hidden; text-overflow: ellipsis; white-space: nowrap }

/* On a tablet, an officer's six links leave no room for the names on either side. */
@media (max-width: 75rem) { .account-name { display: none } }
@media (48rem <= width <= 62rem) { header:has(nav) .brand span { display: none } }

.list small { white-space: normal }
.alert { max-width: none; overflow-wrap: anywhere }
form > p { margin: 0 }
.short-form { max-width: 28rem }

.sign-in { width: 100%; max-width: 24rem; margin-inline: auto }
.signed-out { visibility: hidden }
.sign-in-again { width: 26rem; border: 0; background: none; box-shadow: none }
.sign-in-again[open] { display: grid; gap: 1rem }
.sign-in-again > .row { order: -1 }
.sign-in-again::backdrop { background: var(--background) }
fieldset[name=code] { display: contents }
.field { display: grid; gap: .375rem }
.field input[role=combobox]:not(.multi-select *) { width: 100% }
.multi-select .field-error { flex-basis: 100%; max-width: none }
.struck { text-decoration: line-through; color: var(--muted-foreground) }
.site-form { max-width: 46rem }
:root:has(.site-form) { scroll-padding-block: 6rem }  /* A field that stops the form isn't left under a bar. */
.route-card { position: relative }
.route-card > button { position: absolute; top: .625rem; inset-inline-end: 1rem }

.cut-off-total { color: var(--cut-off) }
.periods { width: 100%; margin: 0 }
.periods td:last-child { white-space: nowrap }
.overrun { break-before: avoid; break-inside: avoid }
.overrun p { max-width: none; margin: 0 }
.flood { padding: 0 1rem; border: 1px solid var(--border); border-radius: var(--radius); background: var(--card) }
.flood > summary { display: flex; align-items: center; gap: .75rem; padding-block: .875rem; font-weight: 600 }
.flood > summary > :first-child { flex: 1 }
.flood > .stack { padding-block: .5rem 1rem }

.facts { display: grid; grid-template-columns: repeat(auto-fit, minmax(8.5rem, 1fr)); gap: 1rem 1.5rem; margin: 0 }
.facts dt { color: var(--muted-foreground); font-size: .8125rem; font-weight: 400 }
.facts dd { margin: .125rem 0 0; font-weight: 600; overflow-wrap: anywhere }
.facts .whole-row { grid-column: 1 / -1 }
.evidence { --gap: 1.75rem }
.keep-together { --gap: .75rem; break-inside: avoid }

@media print { .screen-only, .shell > header { display: none } }
@media screen { .print-only { display: none } }
.badges { display: inline-flex; flex-wrap: wrap; gap: .375rem }
.requests > li { flex-wrap: wrap }
.requests > li > div { min-width: 8rem }
