@import "stet/look";

@palette { color: #17697a; gray: warm }

:root {
  --font-heading: "Iowan Old Style", "Palatino Linotype", Palatino, Georgia, "Liberation Serif", serif;
  --radius: 6px;
  --gutter: clamp(0.75rem, 2vw, 1.5rem);
  --old-order: light-dark(#6b3fa0, #c9adf0);
  --old-order-soft: light-dark(#f0e8fa, #2f2540);
  --highlight: light-dark(#ffe9a3, #5c4a12);
}

h1 { font-size: 1.9rem; letter-spacing: -0.01em; }
h2 { font-family: var(--font-heading); font-size: 1.2rem; letter-spacing: 0; }
hgroup p { color: var(--muted-foreground); font-size: 0.85rem; }

.page {
  display: grid;
  grid-template-columns: 19.5rem minmax(0, 1fr);
  gap: 0.9rem 2rem;
  align-content: start;
  max-width: 96rem;
  min-height: 100dvh;
  margin-inline: auto;
  padding: 0.6rem var(--gutter) 3rem;
}

.page :is(h1, h2, h3, p) { margin: 0; }
main, .sidebar { display: grid; grid-template-columns: minmax(0, 1fr); gap: 0.9rem; align-content: start; }
.sidebar { gap: 1.75rem; }

.masthead {
  display: flex;
  flex-wrap: wrap;
  grid-column: 1 / -1;
  gap: 0 1.25rem;
  align-items: baseline;
  padding-bottom: 0.5rem;
  border-bottom: 3px double var(--input);
}

.masthead p { color: var(--muted-foreground); }
.masthead .row { --gap: 0.25rem; align-self: center; margin-left: auto; }

.stage { overflow: hidden; border: 1px solid var(--border); border-radius: var(--radius); background: var(--card); }

.assumptions { font-size: 0.85rem; }
.assumptions ul { max-width: 46rem; color: var(--muted-foreground); }

@media (width < 62rem) {
  .page { grid-template-columns: minmax(0, 1fr); }
  .masthead .row { margin: 0.4rem 0 0; }

  /* The two columns become one. Nothing that a boat can change is above the boats, since it would move
     their rows from under a finger. The account is last. */
  main, .sidebar { display: contents; }
  .sidebar > * { max-width: 36rem; }
  .sidebar > .ledger { order: 1; }
}

/* A figure that unfolds. */
button.amount {
  display: inline;
  width: auto;
  border-radius: 3px;
  color: inherit;
  font: inherit;
  font-variant-numeric: tabular-nums;
  text-decoration: underline dotted color-mix(in srgb, currentColor 55%, transparent);
  text-underline-offset: 0.2em;
  white-space: nowrap;
  cursor: pointer;
}

button.amount:hover { text-decoration: underline solid; }

button.amount[aria-expanded="true"] {
  background: var(--highlight);
  color: var(--foreground);
  box-shadow: 0 0 0 2px var(--highlight);
}

/* This keeps a figure clear of the working that opens over the bottom of the window. */
.page .amount[aria-expanded="true"] { scroll-margin-bottom: calc(42dvh + 3.5rem); }
