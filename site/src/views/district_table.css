.call { color: var(--tone, var(--muted-foreground)) }
