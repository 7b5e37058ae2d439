@import "stet/look";

@palette { color: #0f6b66; gray: warm }

:root {
  --font-size: 16px;
  --radius: 10px;
  --font-heading: "Iowan Old Style", Charter, Georgia, "Liberation Serif", serif;
  --desk: light-dark(#f6f2ea, #161514);
}

@media screen {
  html, body { background: var(--desk) }
}

@media print {
  html, body { background: #fff; color-scheme: light }
}

h1, h2 { font-family: var(--font-heading); letter-spacing: -0.01em }

main {
  max-width: 76rem;
  margin-inline: auto;
  padding: 1.25rem clamp(0.75rem, 3vw, 2rem) 4rem;
  overflow-wrap: anywhere;
}

.panel {
  display: grid;
  grid-template-columns: minmax(0, 1fr);
  gap: 1rem;
  align-content: start;
  padding: clamp(1rem, 2.5vw, 1.5rem);
  border: 1px solid var(--border);
  border-radius: 14px;
  background: var(--card);
  box-shadow: 0 1px 2px rgb(60 45 20 / 6%);
}

.panel > :not(dialog), .panel hgroup > * { margin: 0 }
.panel h2 { font-size: 1.4rem }

.eyebrow {
  color: var(--muted-foreground);
  font: 600 0.75rem/1.4 var(--font-sans);
  letter-spacing: 0.06em;
  text-transform: uppercase;
}

.bare { margin: 0; padding: 0; list-style: none }

button.large, .button.large { min-height: 2.9rem; padding-inline: 1.2rem; font-size: 1.02rem }
button.large { height: auto; white-space: normal }

dialog:not(.confirm) { width: 34rem }

.panel > .eyebrow + h2 { margin-top: -0.85rem }
.panel hgroup .eyebrow { margin-bottom: 0.15rem }
