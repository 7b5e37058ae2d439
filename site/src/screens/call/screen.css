.call {
  display: grid;
  grid-template-columns: minmax(0, 1fr) 22rem;
  gap: 1rem 1.25rem;
  align-items: start;
  padding-top: 1rem;
}

/* The console is dark in either theme, so that the state of the line can be read at a glance. */
.console {
  display: grid;
  grid-column: 1 / -1;
  gap: 0.85rem;
  padding: 0.9rem 1.25rem;
  border-radius: 14px;
  background: #14302f;
  color: #f2f7f5;
  --talking: #5fd3a8;
  --waiting: #f2bd5c;
  --dropped: #ff8f80;
  --quiet: #b0c7c3;
  --ring: #f2f7f5;
}

.stage { display: grid; grid-template-columns: minmax(0, 1fr); gap: 1rem; outline: none }

@media (max-width: 56rem) {
  .call { grid-template-columns: minmax(0, 1fr) }
  .console { padding-inline: 0.9rem }
}

/* Where there's room, the line's buttons stay in reach however far she has scrolled. */
@media (min-width: 56rem) and (min-height: 44rem) {
  .console { position: sticky; top: 0.5rem; z-index: 1; box-shadow: 0 -0.75rem 0 0.25rem var(--desk) }
  .stage :global(*), aside :global(*) { scroll-margin-top: 11rem }
}
