.struck { text-decoration: line-through; color: var(--muted-foreground) }
