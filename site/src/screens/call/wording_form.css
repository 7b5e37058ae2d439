form { gap: 0.75rem }
textarea { min-height: 4.5rem; font-size: 1.1rem }
.follow-up { display: grid; grid-template-columns: minmax(0, 1fr) auto auto; gap: 0.5rem; align-items: end }

@media (max-width: 36rem) {
  .follow-up { grid-template-columns: minmax(0, 1fr) auto }
  .follow-up > :first-child { grid-column: 1 / -1 }
}
