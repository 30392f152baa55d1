@import "stet/look";

@palette { color: #17697a; gray: warm }

:root {
  --font-heading: "Iowan Old Style", "Palatino Linotype", Palatino, Georgia, "Liberation Serif", serif;
  --radius: 6px;
  --gutter: clamp(0.75rem, 2vw, 1.5rem);
  --highlight: light-dark(#ffe9a3, #5c4a12);
}

h1 { font-size: 1.9rem; letter-spacing: -0.01em; }
h2 { font-family: var(--font-heading); font-size: 1.2rem; letter-spacing: 0; }
hgroup p { color: var(--muted-foreground); font-size: 0.85rem; }

.page { max-width: 96rem; margin-inline: auto; padding: 1rem var(--gutter) 3rem; }

/* A figure that unfolds. */
button.amount {
  display: inline;
  width: auto;
  border-radius: 3px;
  color: inherit;
  font: inherit;
  font-variant-numeric: tabular-nums;
  text-decoration: underline dotted color-mix(in srgb, currentColor 55%, transparent);
  text-underline-offset: 0.2em;
  white-space: nowrap;
  cursor: pointer;
}

button.amount:hover { text-decoration: underline solid; }

button.amount[aria-expanded="true"] {
  background: var(--highlight);
  box-shadow: 0 0 0 2px var(--highlight);
}

/* This keeps a figure clear of the working that opens over the bottom of the window. */
.page .amount[aria-expanded="true"] { scroll-margin-bottom: calc(42dvh + 3.5rem); }
