.family-tree { container-type: inline-size; --vine: 1.5px solid #8a9f5c; --reach: 0.6rem }
ul { margin: 0; padding: 0; list-style: none }
li { position: relative; margin: 0 }

.node {
  position: relative;
  display: flex;
  align-items: center;
  gap: 0.3rem;
  min-height: 1.8rem;
  padding: 0.15rem 0.4rem;
  border: 1px solid var(--border);
  border-radius: 0.45rem;
  background: var(--card);
  font-size: clamp(0.78rem, 1.5cqw, 0.92rem);
  line-height: 1.15;
  --art-size: 1.6rem;
}
.node:has(a:hover) { border-color: var(--ring) }
.node.unknown { border-style: dashed; background: none; color: var(--muted-foreground) }
.sign { opacity: 0.7 }
.name { color: inherit; text-decoration: none; overflow-wrap: anywhere }
a.name::after { content: ""; position: absolute; inset: 0 }
.words { display: flex; flex-wrap: wrap; gap: 0 0.35rem }
.mating { font-style: italic; font-weight: 400 }

.tint-1 { --tint: var(--tint-1); --ink: var(--ink-1) }
.tint-2 { --tint: var(--tint-2); --ink: var(--ink-2) }
.tint-3 { --tint: var(--tint-3); --ink: var(--ink-3) }
.tint-4 { --tint: var(--tint-4); --ink: var(--ink-4) }
.tint-5 { --tint: var(--tint-5); --ink: var(--ink-5) }
.tint-6 { --tint: var(--tint-6); --ink: var(--ink-6) }
.node.shared {
  border-color: color-mix(in oklab, var(--ink) 50%, transparent);
  background: var(--tint);
  color: var(--ink);
}
.mark {
  display: grid;
  flex: none;
  place-items: center;
  width: 1.1rem;
  height: 1.1rem;
  margin-inline-start: auto;
  border-radius: 50%;
  background: var(--ink);
  color: var(--tint);
  font-size: 0.68rem;
  font-weight: 700;
}

/* With room, each generation is a column, and a parent's line curves back to its offspring. */
@container (width >= 32rem) {
  .branch { display: flex; align-items: center }
  .node { flex: none; width: calc((100cqw - 6 * var(--reach)) / 4); margin-block: 0.12rem }
  div.branch > .node {
    flex-direction: column;
    padding: 0.6rem 0.4rem;
    font-weight: 600;
    text-align: center;
    --art-size: 3.5rem;
  }
  div.branch > .node .words { flex-direction: column }
  div.branch > .node .mark { position: absolute; top: 0.35rem; right: 0.35rem }
  ul {
    position: relative;
    display: grid;
    grid-template-rows: 1fr 1fr;
    padding-inline-start: var(--reach);
  }
  ul::before {
    content: "";
    position: absolute;
    inset: 50% auto auto 0;
    width: var(--reach);
    border-top: var(--vine);
  }
  li { padding-inline-start: var(--reach) }
  li::before {
    content: "";
    position: absolute;
    left: 0;
    width: var(--reach);
    height: 50%;
    border-left: var(--vine);
  }
  .mother::before { bottom: 0; border-top: var(--vine); border-top-left-radius: var(--reach) }
  .pollinator::before {
    top: 0;
    border-bottom: var(--vine);
    border-bottom-left-radius: var(--reach);
  }
}

/* On a phone, parents are indented under their offspring. */
@container (width < 32rem) {
  .node { width: fit-content; font-size: 0.88rem }
  ul { margin-left: 0.8rem }
  li { padding: 0.3rem 0 0 1rem }
  li::before {
    content: "";
    position: absolute;
    inset: 0 auto auto 0;
    width: 1rem;
    height: 1.25rem;
    border-left: var(--vine);
    border-bottom: var(--vine);
    border-bottom-left-radius: var(--reach);
  }
  .mother::after { content: ""; position: absolute; inset: 0 auto 0 0; border-left: var(--vine) }
}
