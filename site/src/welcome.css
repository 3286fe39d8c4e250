.welcome { display: grid; grid-template-columns: minmax(0, 1fr) 24rem; gap: 2rem 4rem; align-items: center; min-height: 70vh }
.pitch { display: grid; gap: 1.25rem }
.pitch > * { margin: 0 }
.pitch h1 { font-size: clamp(1.75rem, 4vw, 2.75rem); line-height: 1.1 }
.pitch > p { color: var(--muted-foreground); font-size: 1.0625rem }

.steps { display: grid; gap: .875rem; margin: 0; padding: 0; list-style: none; counter-reset: step }
.steps li { position: relative; margin: 0; padding-inline-start: 2.25rem; line-height: 1.5rem; counter-increment: step }
.steps li::before { content: counter(step); position: absolute; inset-inline-start: 0; width: 1.5rem; border-radius: 50%; background: var(--primary); color: var(--primary-foreground); font-weight: 600; line-height: 1.5rem; text-align: center }

@media (max-width: 52rem) {
  .welcome { grid-template-columns: minmax(0, 1fr) }
}
