.welcome {
  display: flex;
  flex-wrap: wrap;
  align-content: center;
  align-items: center;
  gap: 2rem 4rem;
  width: 100%;
  max-width: 62rem;
  min-height: 85dvh;
  margin-inline: auto;
}
.pitch { flex: 1 1 22rem }
h1 { font-size: clamp(2rem, 5vw, 3.4rem); line-height: 1.05 }
.motto { font-size: 1.25rem }
.harvest {
  display: grid;
  grid-template-columns: 3fr 6fr 2fr;
  align-items: end;
  max-width: 28rem;
  --art-size: 100%;
}
.giant { z-index: 1; margin-inline: -8% }
ul { display: grid; gap: 0.6rem; margin: 0; padding: 0; list-style: none }
li { display: flex; align-items: center; gap: 0.7rem; margin: 0 }
li :global(svg) { flex: none; color: var(--primary-text) }
