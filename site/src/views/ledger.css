.ledger { display: grid; gap: 0.6rem; }
h3 { font-size: 0.9rem; }
dl { display: block; margin: 0; font-size: 0.875rem; }
dl > div { display: flex; gap: 1rem; justify-content: space-between; padding-block: 0.05rem; }
dt, dd { margin: 0; color: inherit; font: inherit; }
.total { border-top: 1px solid var(--input); border-bottom: 3px double var(--input); font-weight: 700; }
