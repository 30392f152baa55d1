.hour, .leaves { color: var(--muted-foreground); }
.passage { display: inline; font-weight: 600; white-space: pre; cursor: pointer; }
.passage:is(:hover, [aria-current="true"]) { color: var(--primary-text); text-decoration: underline 2px; text-underline-offset: 0.25em; }
.passage :global(svg) { margin-right: 0.3rem; vertical-align: -0.2em; color: var(--muted-foreground); }
.aground { color: var(--destructive); font-weight: 700; }
.leaves { font-weight: 400; }
.remark { font-size: 0.78rem; line-height: 1.3; }
.short { color: var(--destructive); }
.run { color: var(--primary-text); }
.was { color: var(--old-order); }
