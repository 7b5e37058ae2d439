ul {
  display: grid;
  grid-template-columns: repeat(auto-fill, minmax(min(18rem, 100%), 1fr));
  gap: 0.75rem 1rem;
}

li { display: grid; gap: 0.25rem; align-content: end }
