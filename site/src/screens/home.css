.home { display: grid; gap: 1.5rem }

.welcome {
  display: grid;
  grid-template-columns: 1.3fr 1fr;
  gap: 2rem 4rem;
  align-items: center;
  padding-block: clamp(0.5rem, 7vh, 4.5rem);
}

.pitch { display: grid; gap: 1.2rem }
.pitch > * { margin: 0 }
h1 { font-size: clamp(2.2rem, 5vw, 3.7rem); line-height: 1.05 }
.lead { max-width: 34rem; color: var(--muted-foreground); font-size: 1.2rem }

.how { gap: 0; padding: 1.75rem }
.how li { position: relative; padding: 0.3rem 0 1.75rem 4rem }
.how li:last-child { padding-bottom: 0 }
.how h2, .how p { margin: 0 }
.how p { color: var(--muted-foreground) }

.how li > :global(svg) {
  position: absolute;
  inset: 0 auto auto 0;
  box-sizing: content-box;
  width: 1.4rem;
  height: 1.4rem;
  padding: 0.7rem;
  border-radius: 50%;
  background: var(--selected);
  color: var(--primary-text);
}

/* A phone cord joins each stage to the next. */
.how li:not(:last-child)::after {
  position: absolute;
  inset: 3.1rem auto 0.3rem 1rem;
  width: 0.8rem;
  background: radial-gradient(closest-side, transparent 62%, var(--ring) 68% 92%, transparent)
    0 0 / 100% 0.5rem round;
  content: "";
  opacity: 0.6;
}

.list a { font-weight: 600 }
.list .row { flex-wrap: wrap; max-width: 100% }
.privacy { display: flex; gap: 0.5rem; justify-content: center; margin: 0; font-size: 0.9rem }
.privacy > :global(svg) { flex: none; margin-top: 0.2rem }

@media (max-width: 52rem) {
  .welcome { grid-template-columns: 1fr }
}
