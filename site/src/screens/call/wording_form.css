form { gap: 0.75rem }
textarea { min-height: 4.5rem; font-size: 1.1rem }
.upshot { display: grid; grid-template-columns: minmax(0, 1fr) auto auto; gap: 0.5rem; align-items: end }

@media (max-width: 36rem) {
  .upshot { grid-template-columns: minmax(0, 1fr) auto }
  .upshot > :first-child { grid-column: 1 / -1 }
}
