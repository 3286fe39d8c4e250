.site-form { max-width: 46rem }
:root:has(.site-form) { scroll-padding-block: 6rem }  /* A field that stops the form isn't left under a bar. */
.route-card { position: relative }
.route-card > button { position: absolute; top: .625rem; inset-inline-end: 1rem }
.route-card :global(.multi-select .field-error) { flex-basis: 100%; max-width: none }
