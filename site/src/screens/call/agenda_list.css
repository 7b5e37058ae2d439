.panel.agenda { gap: 0.8rem; padding: 1rem 0.6rem 0.6rem }
.agenda h2.eyebrow { margin: 0 0.5rem 0.2rem; font-size: 0.75rem }
.agenda > p { margin-inline: 0.5rem }

.item {
  display: grid;
  grid-template-columns: auto minmax(0, 1fr) auto;
  gap: 0.55rem;
  align-items: start;
  width: 100%;
  padding: 0.4rem 0.5rem;
  border-radius: 8px;
  font-size: 0.95rem;
  line-height: 1.3;
  text-align: start;
}

.item:hover:enabled { background: var(--muted) }
.item:disabled { color: var(--muted-foreground); opacity: 1 }
.item[aria-current], .item[aria-current]:hover { background: var(--selected); font-weight: 600 }
.item small { display: block; color: var(--muted-foreground); font-weight: 400 }
.mark:not(.success) { color: var(--muted-foreground) }
.star { color: var(--warning-mark) }
.star :global(svg) { fill: currentColor }
