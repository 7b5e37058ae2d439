.asking { gap: 0.85rem }
.asking .eyebrow { margin: 0 auto 0 0; color: var(--primary-text) }
.panel.asking h2 { font-size: clamp(1.5rem, 3vw, 2.1rem); line-height: 1.15 }
