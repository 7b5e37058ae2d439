.carried { grid-column: 1 / -1 }
label:has(:checked) { color: var(--muted-foreground); text-decoration: line-through }
small { display: block; padding-inline-start: 1.5rem; color: var(--muted-foreground) }
