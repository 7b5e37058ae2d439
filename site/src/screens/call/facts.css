.facts { display: flex; flex-wrap: wrap; gap: 0.5rem; margin: 0 }
.facts > div { flex: auto; padding: 0.5rem 0.8rem; border-radius: var(--radius); background: var(--desk) }
dt, dd.spelling { color: var(--muted-foreground); font-size: 0.82rem; font-weight: 400 }
dd { margin: 0; font-size: 1.05rem; font-weight: 600 }
