header {
  display: flex;
  flex-wrap: wrap;
  gap: 0.5rem 1rem;
  align-items: end;
  justify-content: space-between;
  margin-bottom: 0.5rem;
}

.levels :global(:is(td, th)) {
  height: auto;
  padding: 0.3rem 0.6rem;
  vertical-align: baseline;
  font-variant-numeric: tabular-nums;
}

.levels :global(tr:has(.hour)) { --row-background: var(--muted); }
.levels :global(td:has(.aground)) { background: var(--destructive-soft); }
.levels :global(td:has(.fed)) { background: var(--selected); }

.hour, .leaves { color: var(--muted-foreground); }
.passage { display: inline; font-weight: 600; white-space: nowrap; cursor: pointer; }
.passage:is(:hover, [aria-current="true"]) { color: var(--primary-text); text-decoration: underline 2px; text-underline-offset: 0.25em; }
.passage :global(svg) { margin-right: 0.3rem; vertical-align: -0.2em; color: var(--muted-foreground); }
.aground { color: var(--destructive); font-weight: 700; }
.leaves { font-weight: 400; }
.remark { font-size: 0.78rem; line-height: 1.3; }
.short { color: var(--destructive); }
.run { color: var(--primary-text); }
