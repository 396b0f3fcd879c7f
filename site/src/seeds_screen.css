.relatives {
  display: flex;
  flex-wrap: wrap;
  gap: 0.3rem 0.9rem;
  padding-block: 0.2rem;
  font-size: 0.85rem;
}
.relatives a {
  display: inline-flex;
  align-items: center;
  gap: 0.35rem;
  color: inherit;
  text-decoration: none;
}
.relatives a:hover { color: var(--primary-text) }

/* These columns sort by a number, so the table would align them as numbers. */
.offers :global(:is(th, td):not(:last-child)) { text-align: start }
.offers :global(th:not(:last-child) button) { flex-direction: row }
