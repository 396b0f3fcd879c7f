.pick-mate { width: 100%; max-width: 42rem; margin: 2rem auto; --gap: 1.25rem }
.pick-mate hgroup { text-align: center }
.couple {
  justify-content: center;
  color: var(--muted-foreground);
  font-size: 2rem;
  --art-size: 6.5rem;
}

.cross {
  display: grid;
  grid-template-columns: 18.5rem minmax(0, 1fr);
  gap: 1.25rem;
  align-items: start;
}
.ranking { min-width: 0 }
.segmented { display: grid; grid-template-columns: 1fr 1fr; width: 100%; height: auto }
ol { display: grid; gap: 0.25rem; margin: 0; padding: 0; list-style: none }
li { margin: 0 }

.candidate {
  display: grid;
  grid-template-columns: auto minmax(0, 1fr) auto;
  align-items: center;
  gap: 0.2rem 0.65rem;
  width: 100%;
  padding: 0.55rem 0.65rem;
  border: 1px solid transparent;
  border-radius: var(--radius);
  --art-size: 2.1rem;
}
.candidate:hover { background: var(--secondary) }
.candidate[aria-pressed=true] { border-color: var(--ring); background: var(--card) }
.words { display: grid; text-align: start; overflow-wrap: anywhere }
.figures {
  display: flex;
  flex-wrap: wrap;
  grid-column: 1 / -1;
  justify-content: space-between;
  column-gap: 0.5rem;
  color: var(--muted-foreground);
  font-size: 0.8rem;
}
.figure { color: var(--foreground); font-variant-numeric: tabular-nums }

/* On a narrow screen the offers scroll sideways, so that the trees stay in sight below them. */
@media (width < 60rem) {
  .cross { grid-template-columns: minmax(0, 1fr) }
  ol {
    grid-auto-flow: column;
    grid-auto-columns: 18.5rem;
    padding-bottom: 0.5rem;
    overflow-x: auto;
  }
  .candidate { border-color: var(--border) }
}
