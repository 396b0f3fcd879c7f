.colors { display: flex; flex-flow: row wrap; gap: 0.5rem }
.colors label {
  display: flex;
  align-items: center;
  gap: 0.5rem;
  padding: 0.5rem 0.75rem;
  border: 1px solid var(--border);
  border-radius: var(--radius);
  text-transform: capitalize;
}
.colors label:has(:checked) { border-color: var(--ring); background: var(--selected) }
