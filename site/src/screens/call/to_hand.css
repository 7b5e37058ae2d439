.panel.to-hand { gap: 0; padding: 0.2rem 1.1rem }
.panel.to-hand:empty { display: none }
details:last-child { border: 0 }
details[open] { padding-bottom: 0.9rem }
