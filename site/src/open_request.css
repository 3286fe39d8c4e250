.own-closures { display: grid; gap: .5rem }
.own-closures ol { margin: 0; padding: 0; list-style: none }
.evidence { --gap: 1.75rem }
