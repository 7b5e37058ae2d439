h2 { outline: none }
h3, .stack > p { margin: 0 }
h3 { font-size: 1.05rem }
summary { color: var(--muted-foreground) }
details[open] summary { margin-bottom: 0.5rem }
