.letter {
  display: flex;
  flex-wrap: wrap;
  align-items: center;
  gap: 0.75rem 1rem;
  margin: 0;
  padding: 0.9rem 1.1rem;
}
.words { flex: 1 1 14rem; min-width: 0; overflow-wrap: anywhere }
.message { margin-top: 0.25rem; color: var(--muted-foreground); font-style: italic }
form { align-items: center }
input[name=seeds] { flex: none; width: 3.5rem; text-align: center }
form :global(.field-error) { order: 1; flex-basis: 100% }
.envelope {
  min-width: 13rem;
  max-width: 20rem;
  padding: 0.6rem 0.9rem;
  border: 1px dashed var(--input);
  border-radius: 0.3rem;
  background: var(--background);
}
