.top-bar {
  display: flex;
  flex-wrap: wrap;
  gap: 0.25rem 2rem;
  align-items: center;
  min-height: 3.5rem;
  padding: 0.4rem max(clamp(0.75rem, 3vw, 2rem), 50% - 36rem);
  border-bottom: 1px solid var(--border);
  background: var(--card);
}

.name {
  display: flex;
  gap: 0.6rem;
  align-items: center;
  color: inherit;
  font: 700 1.2rem var(--font-heading);
  text-decoration: none;
}

.name img { width: 1.8rem }

nav { display: flex; gap: 0.15rem }

nav a {
  display: flex;
  gap: 0.45rem;
  align-items: center;
  padding: 0.4rem 0.8rem 0.4rem 0.45rem;
  border-radius: 2rem;
  color: var(--muted-foreground);
  font-weight: 600;
  text-decoration: none;
  white-space: nowrap;
}

nav a:hover { background: var(--muted) }
nav a[aria-current] { background: var(--selected); color: var(--primary-text) }

.step {
  width: 1.4rem;
  border-radius: 50%;
  background: var(--secondary);
  font-size: 0.8rem;
  line-height: 1.4rem;
  text-align: center;
}

[aria-current] .step { background: var(--primary); color: var(--primary-foreground) }
.client { margin-inline-start: auto; color: var(--muted-foreground) }

.save-warning, .other-version { margin: 0; padding: 0.6rem 1rem; font-weight: 600; text-align: center }
.save-warning { background: var(--destructive-fill); color: var(--destructive-foreground) }
.other-version { background: var(--warning-soft) }

@media (max-width: 26rem) {
  nav { font-size: 0.88rem }
}

@media print {
  .top-bar, .save-warning, .other-version { display: none }
}
