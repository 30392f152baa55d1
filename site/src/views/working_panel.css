.working {
  position: sticky;
  bottom: 0;
  z-index: 10;
  border-top: 2px solid var(--primary);
  outline: none;
  background: var(--secondary);
  box-shadow: 0 -8px 24px rgb(0 0 0 / 12%);
}

header { display: flex; gap: 1rem; align-items: center; padding: 0.35rem var(--gutter); }
header h2 { margin: 0; white-space: nowrap; }
header p { margin: 0; flex: 1; color: var(--muted-foreground); font-size: 0.8rem; line-height: 1.2; }

ol {
  display: flex;
  gap: 1.25rem;
  align-items: start;
  max-height: 42dvh;
  margin: 0;
  padding: 0 var(--gutter) 0.9rem;
  overflow: auto;
  list-style: none;
  scroll-padding-inline: var(--gutter);
}

.sum {
  position: relative;
  flex: 0 0 18.25rem;
  padding: 0.5rem 0.75rem;
  border: 1px solid var(--border);
  border-radius: var(--radius);
  background: var(--card);
  font-size: 0.83rem;
}

.sum + .sum::before {
  content: "›";
  position: absolute;
  top: 1rem;
  left: -0.9rem;
  color: var(--muted-foreground);
  font-size: 1.3rem;
}

h3 { margin: 0 0 0.35rem; font-size: 0.88rem; line-height: 1.25; }
small { display: block; color: var(--muted-foreground); font-size: 0.7rem; }

.term, .answer {
  display: grid;
  grid-template-columns: 1fr auto minmax(4.9rem, auto);
  gap: 0.35rem;
  align-items: baseline;
  padding-block: 0.2rem;
}

.label { line-height: 1.2; }
.value { justify-self: end; font-variant-numeric: tabular-nums; white-space: nowrap; }
.answer { margin-top: 0.15rem; border-top: 1px solid var(--foreground); font-weight: 700; }
.answer .label { color: var(--muted-foreground); font-size: 0.75rem; font-weight: 400; }
