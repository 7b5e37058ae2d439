.top-bar {
  display: flex;
  flex-wrap: wrap;
  gap: 0.25rem 2rem;
  align-items: center;
  min-height: 3.5rem;
  padding: 0.4rem max(clamp(0.75rem, 3vw, 2rem), 50% - 36rem);
  border-bottom: 1px solid var(--border);
  background: var(--card);
}

.name {
  display: flex;
  gap: 0.6rem;
  align-items: center;
  color: inherit;
  font: 700 1.2rem var(--font-heading);
  text-decoration: none;
}

.name img { width: 1.8rem }

@media print {
  .top-bar { display: none }
}
