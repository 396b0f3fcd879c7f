.bed { padding: 1.25rem; border-radius: calc(1.5 * var(--radius)); background: var(--leaves) }
hgroup { flex: 100 1 20rem }
.search { flex: 1 1 21rem }

.plan { display: flex; flex-wrap: wrap; gap: 0.6rem; margin: 0; padding: 0; list-style: none }
li {
  display: flex;
  align-items: center;
  gap: 0.4rem;
  margin: 0;
  padding: 0.5rem 0.4rem 0.5rem 0.75rem;
  border: 1px solid var(--border);
  border-radius: var(--radius);
  background: var(--card);
}
li a { display: flex; align-items: center; gap: 0.6rem }
