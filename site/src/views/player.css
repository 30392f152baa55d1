.player {
  display: flex;
  flex-wrap: wrap;
  gap: 0 1rem;
  align-items: start;
  padding: 0.25rem 0.6rem;
  border-top: 1px solid var(--border);
}

.controls { display: flex; flex: 1 1 17rem; gap: 0.15rem; align-items: center; height: 2.5rem; }
.controls input { flex: 1; width: 0; min-width: 0; }
.play { width: 5rem; margin-right: 0.25rem; }

/* There's room for two lines, so that the table below keeps still as the words change. */
.caption { flex: 9 1 24rem; align-content: center; min-height: 2.5rem; font-size: 0.85rem; line-height: 1.35; }
