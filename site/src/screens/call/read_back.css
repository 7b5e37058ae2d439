h2 { outline: none }
.stack > p { margin: 0 }
summary { color: var(--muted-foreground) }
details[open] summary { margin-bottom: 0.5rem }
