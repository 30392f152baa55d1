.verdict { display: flex; flex-wrap: wrap; gap: 0.6rem; }
.verdict > div { flex: 1 1 17rem; padding: 0.55rem 0.85rem 0.65rem; border-radius: var(--radius); }
.verdict > button { width: 100%; }
.verdict h2 { margin-bottom: 0.1rem; font-size: 1.3rem; }
.verdict h2 :global(svg) { width: 1.1rem; height: 1.1rem; margin-right: 0.4rem; vertical-align: -0.1em; }
.verdict p { font-size: 0.88rem; line-height: 1.45; }

/* A doubled space may be all that tells two names apart. */
.verdict :is(h2, p) { white-space: pre-wrap; }
.stop { white-space: nowrap; }

.quiet { background: var(--secondary); }
.clear { background: var(--success-soft); }
.clear h2 { color: var(--success); }
.trouble { background: var(--destructive-soft); }
.trouble h2 { color: var(--destructive); }
.advice { background: var(--selected); }
.advice h2 { color: var(--primary-text); }
