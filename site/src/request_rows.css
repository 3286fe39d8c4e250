.badges { display: inline-flex; flex-wrap: wrap; gap: .375rem }
.requests > li { flex-wrap: wrap }
.requests > li > div { min-width: 8rem }
