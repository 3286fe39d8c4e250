.later-warnings { gap: .75rem }

/* Printers may drop colors and backgrounds, so on paper these stand out by a frame and bold type. */
@media print {
  .later-warnings { gap: .375rem; padding: .75rem 1rem; border: 4px solid black; color: black; break-inside: avoid }
  .later-warnings h2 { margin: 0; font-size: 1.125rem; font-weight: 700 }
  .later-warnings .alert { padding: 0; border: 0; background: none; color: inherit; font-weight: 700 }
}
