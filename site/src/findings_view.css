.periods { width: 100%; margin: 0 }
.periods td:last-child { white-space: nowrap }
.overrun { break-before: avoid; break-inside: avoid }
.overrun p { max-width: none; margin: 0 }
.keep-together { --gap: .75rem; break-inside: avoid }
