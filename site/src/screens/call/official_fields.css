.official {
  display: grid;
  grid-template-columns: repeat(auto-fit, minmax(12rem, 1fr));
  gap: 0.75rem 1rem;
  align-items: start;
}

.official [aria-pressed="true"] { background: var(--selected); color: var(--primary-text) }
