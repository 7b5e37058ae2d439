.answer {
  display: grid;
  grid-template-columns: minmax(0, 1fr);
  gap: 0.35rem;
  padding: 0.75rem 1rem;
  border: 1px solid var(--border);
  border-radius: var(--radius);
}

.answer.confirmed { border-color: var(--success-mark); background: var(--success-soft) }
.answer p { margin: 0 }
.answer .row:empty { display: none }

.source {
  display: flex;
  flex-wrap: wrap;
  gap: 0.25rem 0.5rem;
  justify-content: space-between;
  color: var(--muted-foreground);
  font-size: 0.88rem;
}

h3 { margin: 0; font-size: 1.05rem }

/* The button is as wide with either label, so that a press doesn't change where the row wraps. */
.question-heading { display: flex; flex-wrap: wrap; gap: 0.5rem; align-items: center; justify-content: space-between }
.question-heading button { min-width: 14rem }
