.accounts {
  grid-area: accounts; display: grid; grid-template-columns: repeat(auto-fit, minmax(min(22rem, 100%), 1fr));
  gap: 1rem 3rem; align-items: start; padding: 0.75rem; --row-background: var(--sheet);
}
