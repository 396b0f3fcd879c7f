.relatives {
  display: flex;
  flex-wrap: wrap;
  gap: 0.3rem 0.9rem;
  padding-block: 0.2rem;
  font-size: 0.85rem;
}
.relatives a {
  display: inline-flex;
  align-items: center;
  gap: 0.35rem;
  color: inherit;
  text-decoration: none;
}
.relatives a:hover { color: var(--primary-text) }

/* These columns sort by a number, so the table would align them as numbers. */
.offers :global(:is(th, td):not(:last-child)) { text-align: start }
.offers :global(th:not(:last-child) button) { flex-direction: row }

/* On a phone's card, the relatives get the whole width. */
.offers :global(td:has(.relatives)) { flex-basis: 100% }

/* On a tablet, there's only room for every column if the headings wrap. */
@media (width < 60rem) {
  .offers :global(:is(th, th *)) { line-height: 1.1; text-align: start; white-space: normal }
}
