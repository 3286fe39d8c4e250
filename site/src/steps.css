.steps { display: grid; gap: .875rem; margin: 0; padding: 0; list-style: none; counter-reset: step }
.steps li { position: relative; margin: 0; padding-inline-start: 2.25rem; line-height: 1.5rem; counter-increment: step }
.steps li::before { content: counter(step); position: absolute; inset-inline-start: 0; width: 1.5rem; border-radius: 50%; background: var(--primary); color: var(--primary-foreground); font-weight: 600; line-height: 1.5rem; text-align: center }
