.earlier {
  display: grid;
  grid-template-columns: minmax(0, 1fr);
  gap: 0.5rem;
  padding: 0.6rem 0.85rem;
  border: 1px dashed var(--border);
  border-radius: var(--radius);
  background: var(--desk);
  font-size: 0.88rem;
}

.earlier p { margin: 0 }
.eyebrow { display: flex; gap: 0.35rem; align-items: center }
.about { display: flex; flex-wrap: wrap; gap: 0.2rem 0.5rem; align-items: center }
.source { color: var(--muted-foreground) }
