.accounts {
  grid-area: accounts; display: grid; grid-template-columns: repeat(auto-fit, minmax(min(22rem, 100%), 1fr));
  gap: 1rem 3rem; align-items: start; padding: 0.75rem; --row-background: var(--sheet);
}

/* A table that isn't paged gets columns of fixed widths. These are short, so let their text decide. */
.accounts :global(table) { table-layout: auto; min-width: 0 }
