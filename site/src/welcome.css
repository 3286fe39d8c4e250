.welcome { display: grid; grid-template-columns: minmax(0, 1fr) 24rem; gap: 2rem 4rem; align-items: center; min-height: 70vh }
.pitch { display: grid; gap: 1.25rem }
.pitch > * { margin: 0 }
.pitch h1 { font-size: clamp(1.75rem, 4vw, 2.75rem); line-height: 1.1 }
.pitch > p { color: var(--muted-foreground); font-size: 1.0625rem }

@media (max-width: 52rem) {
  .welcome { grid-template-columns: minmax(0, 1fr) }
}
