#effect { --gap: .75rem; padding-top: 1rem; border-top: 1px solid var(--border) }
#effect a { white-space: nowrap }
