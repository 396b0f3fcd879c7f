@import "stet/look";

/* The build works out the page's colors from this one. Each view's own styles are beside it. */
@palette { color: #c2500a; gray: warm }

:root {
  --font-heading: "Iowan Old Style", "Palatino Linotype", Palatino, Georgia, serif;
  --font-size: 15px;
  --radius: 0.625rem;
  --background: light-dark(#fffbf4, #171310);
  --leaves: color-mix(in oklab, #86a83e 17%, var(--background));
}

h1, h2 { font-family: var(--font-heading); overflow-wrap: anywhere }
h2 { font-size: 1.3rem }
dialog { text-align: start }
input[role=combobox] { width: 100% }
main > section { border-top: 1px solid var(--border) }
nav .badge {
  min-width: 1.3rem;
  justify-content: center;
  border-radius: 1rem;
  background: var(--primary);
  color: var(--primary-foreground);
}

.brand { font: 700 1.15rem var(--font-heading); --art-size: 2.1rem }
.account-name { max-width: 10rem; overflow: hidden; text-overflow: ellipsis; white-space: nowrap }
.pumpkin-name {
  color: var(--foreground);
  font-family: var(--font-heading);
  font-weight: 700;
  text-decoration: none;
}
a.pumpkin-name:hover { color: var(--primary-text); text-decoration: underline }
.empty { --art-size: 5rem }
.portrait { flex-wrap: nowrap; --gap: 1.25rem; --art-size: clamp(4rem, 12vw, 7.5rem) }
.note { max-width: 44rem; white-space: pre-line; overflow-wrap: anywhere }
.field-row {
  display: grid;
  grid-template-columns: repeat(auto-fit, minmax(9.5rem, 1fr));
  gap: 1rem;
  align-items: start;
}
.letters { margin: 0 0 1rem; padding: 0; list-style: none; --gap: 0.6rem }
.wide-dialog { width: min(44rem, 100vw - 2rem); max-width: none }
.long-form { max-width: 46rem }
.short-form { max-width: 34rem }

/* On a tablet, the top bar has room for every link only without these. */
@media (width < 66rem) { .account-name { display: none } }
@media (48rem <= width < 58rem) { .shell nav svg { display: none } }

.sign-in { width: 100%; max-width: 24rem; margin-inline: auto }
.signed-out { visibility: hidden }
.sign-in-again { width: 26rem; border: 0; background: none; box-shadow: none }
.sign-in-again[open] { display: grid; gap: 1rem }
.sign-in-again > .row { order: -1 }
.sign-in-again::backdrop { background: var(--background) }
fieldset[name=code] { display: contents }
