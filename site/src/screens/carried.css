.carried { grid-column: 1 / -1 }
label:has(:checked) { color: var(--muted-foreground); text-decoration: line-through }
small { display: block; padding-inline-start: 1.75rem; color: var(--muted-foreground) }
