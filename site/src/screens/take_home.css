.take-home { display: grid; grid-template-columns: minmax(0, 1fr); gap: 1rem; max-width: 54rem }
.tools { display: flex; flex-wrap: wrap; gap: 0.5rem 1.25rem; align-items: center }
.standing { flex: 1 1 14rem; margin: 0; color: var(--muted-foreground) }

@media print {
  .take-home { display: block; max-width: none; padding: 0 }
  .tools { display: none }
}
