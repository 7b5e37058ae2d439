.say { margin: 0; padding: 0.1rem 0 0.1rem 1rem; border-inline-start: 4px solid var(--ring) }
.say figcaption { margin: 0; color: var(--primary-text) }

.say blockquote {
  margin: 0;
  padding: 0;
  border: 0;
  color: var(--foreground);
  font: 1.35rem/1.35 var(--font-heading);
}
