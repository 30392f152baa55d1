@import "stet/look";

@palette { color: #17697a; gray: warm }

:root {
  --font-heading: "Iowan Old Style", "Palatino Linotype", Palatino, Georgia, "Liberation Serif", serif;
  --radius: 6px;
}

h1 { font-size: 1.9rem; letter-spacing: -0.01em; }
h2 { font-family: var(--font-heading); font-size: 1.2rem; letter-spacing: 0; }
hgroup p { color: var(--muted-foreground); font-size: 0.85rem; }

.page { max-width: 96rem; margin-inline: auto; padding: 1rem 1.5rem 3rem; }
