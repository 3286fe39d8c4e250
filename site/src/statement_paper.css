.paper {
  display: grid;
  grid-template-columns: minmax(0, 1fr);
  gap: 1.5rem;
  width: 100%;
  max-width: 52rem;
  margin-inline: auto;
  overflow-wrap: anywhere;
}

.paper :is(h2, h3, p) { margin: 0 }

@media screen {
  .paper { padding: clamp(1rem, 5vw, 3.5rem); border: 1px solid var(--border); border-radius: 4px; background: white; color: var(--foreground); box-shadow: 0 2px 12px #0000000f }
}

/* This fits a statement of one flood on one sheet. */
@media print {
  .paper { max-width: none; gap: 1rem; zoom: .82 }
}

.letterhead { display: flex; flex-wrap: wrap; justify-content: space-between; align-items: end; gap: .5rem 1rem; padding-bottom: 1rem; border-bottom: 3px double var(--primary) }
.letterhead h2 { font: 700 1.75rem/1.4 Georgia, "Times New Roman", serif }
.issuer { display: flex; align-items: center; gap: .375rem; color: var(--primary-text); font-weight: 600; letter-spacing: .08em; text-transform: uppercase }
.serial { font-size: 1.125rem; font-weight: 600 }
.verdict { max-width: none; padding: 1rem 1.25rem; border-inline-start: 4px solid var(--cut-off); background: var(--muted); font-size: 1.0625rem }
.verdict strong { color: var(--cut-off); white-space: nowrap }
.small-print { max-width: none; color: var(--muted-foreground); font-size: .8125rem }
.sign-off { padding-top: 1rem; border-top: 1px solid var(--border); break-inside: avoid }
.code { font-family: ui-monospace, monospace }
