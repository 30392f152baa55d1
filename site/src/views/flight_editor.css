.flight-editor { width: min(46rem, 100vw - 1rem); max-width: none; }
form { gap: 0.75rem; }
.parts { display: grid; gap: 2px; }

.part {
  display: grid;
  grid-template-columns: minmax(0, 1fr) 1.9rem;
  gap: 0.25rem;
  align-items: end;
  padding: 0.2rem 0.25rem 0.35rem 0.6rem;
  border-radius: var(--radius);
}

.lock { background: var(--secondary); }
.pound { background: var(--selected); }

.fields { display: grid; grid-template-columns: 2fr 1fr 1fr 1fr 1.3fr; gap: 0.2rem 0.5rem; align-items: end; }
.fields label { gap: 0; font-size: 0.75rem; }
.fields input:not([type="checkbox"]) { width: 100%; min-width: 0; height: 1.8rem; min-height: 0; padding: 0 0.4rem; }
.fields .tick { gap: 0.4rem; align-items: center; height: 1.8rem; }
.tick input { margin: 0; }
input:user-invalid, input.unfit:not(:focus) { border-color: var(--destructive); }
.parts :global(.field-error), .extras :global(.field-error) { order: 1; grid-column: 1 / -1; width: 100%; }

.extras { justify-content: space-between; }
.extras label { display: flex; flex: none; gap: 0.5rem; align-items: center; }
.extras input { width: 5.5rem; }

@media (width < 40rem) {
  .fields { grid-template-columns: 1fr 1fr; }
  .fields label:first-child { grid-column: 1 / -1; }
}
