@import "stet/look";

/* The blue of floodwater, on the warm grays of a dry wadi. */
@palette { color: #14607a; gray: warm }

:root {
  --water: light-dark(#3d93b8, #5fb0d2);
  --cut-off: light-dark(#b3401f, #ee8660);
}

/* These are for several screens. A rule for one file's views goes in the .css file beside it. */
.list small { white-space: normal }
.alert { max-width: none; overflow-wrap: anywhere }
form > p { margin: 0 }
.short-form { max-width: 28rem }
.field { display: grid; gap: .375rem }
.field input[role=combobox]:not(.multi-select *) { width: 100% }
.cut-off-total { color: var(--cut-off) }

.facts { display: grid; grid-template-columns: repeat(auto-fit, minmax(8.5rem, 1fr)); gap: 1rem 1.5rem; margin: 0 }
.facts dt { color: var(--muted-foreground); font-size: .8125rem; font-weight: 400 }
.facts dd { margin: .125rem 0 0; font-weight: 600; overflow-wrap: anywhere }
.facts .whole-row { grid-column: 1 / -1 }

@media print { .screen-only { display: none } }
@media screen { .print-only { display: none } }
