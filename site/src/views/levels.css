header {
  display: flex;
  flex-wrap: wrap;
  gap: 0.5rem 1rem;
  align-items: end;
  justify-content: space-between;
  margin-bottom: 0.5rem;
}

.levels :global(:is(td, th)) {
  height: auto;
  padding: 0.3rem 0.6rem;
  vertical-align: baseline;
  font-variant-numeric: tabular-nums;
}

.levels :global(thead th) { vertical-align: bottom; white-space: pre-wrap; }
.levels :global(tr:has(.hour)) { --row-background: var(--muted); }
.levels :global(td:has(.aground)) { background: var(--destructive-soft); }
.levels :global(td:has(.fed)) { background: var(--selected); }
