.prepare {
  display: grid;
  grid-template-columns: minmax(0, 3fr) minmax(0, 2fr);
  gap: 1.25rem;
  align-items: start;
}

.prepare > header, .people { grid-column: 1 / -1 }

.prepare > header {
  display: flex;
  flex-wrap: wrap;
  gap: 0.75rem;
  align-items: center;
  justify-content: space-between;
}

h1 { margin: 0; font-size: 2rem }
.panel.people { grid-template-columns: repeat(auto-fit, minmax(11rem, 1fr)) }

.with-notes { display: grid; flex: 1; grid-template-columns: minmax(0, 1fr); gap: 0.3rem; min-width: 0 }
.with-notes > :global(.earlier) { margin-bottom: 0.3rem }
.question { display: flex; gap: 0.15rem; align-items: center; min-width: 0; padding-block: 0.2rem }
.question > div { flex: 1 }
.tags { display: flex; flex-wrap: wrap; gap: 0.35rem; align-items: center; margin-top: 0.3rem }
.tags small { color: var(--muted-foreground) }

.fact { display: grid; grid-template-columns: minmax(0, 1fr) auto auto; gap: 0.35rem; align-items: end }
.fact button { height: 2rem }
.fact [aria-pressed="false"] { color: var(--muted-foreground) }
.fact [aria-pressed="true"] { background: var(--selected); color: var(--primary-text) }
.new-fact { display: grid; grid-template-columns: minmax(0, 1fr) auto; gap: 0.5rem }

@media (max-width: 56rem) {
  .prepare { grid-template-columns: minmax(0, 1fr) }
}
