.order { display: grid; grid-template-columns: minmax(0, 1fr); gap: 0.6rem; outline: none; }
.order :global(ul) { gap: 0; min-height: 0; }
.order :global(li) { gap: 0; padding: 0.1rem 0; border-width: 0 0 1px; border-radius: 0; background: var(--background); box-shadow: none; }

/* The page always reaches a whole window below the last row. Otherwise a change in the verdict's
   length could make the browser scroll back, or add a scroll bar, and either would move the rows. */
@media screen {
  .order :global(ul) { position: relative; }
  .order :global(ul)::after { content: ""; position: absolute; top: 100%; width: 1px; height: 100lvh; pointer-events: none; }
}

.boat {
  display: grid;
  flex: 1;
  grid-auto-flow: column;
  grid-template-columns: minmax(0, 1fr) 4rem 2.9rem;
  align-items: center;
  min-width: 0;
}

.way { gap: 0.15rem; justify-content: start; padding-inline: 0.25rem; }

/* The prompt stays on one line, so that the rows keep still between the two picks of a swap. */
hgroup b { display: block; overflow: hidden; color: var(--old-order); text-overflow: ellipsis; white-space: nowrap; }
.swap.invited { background: var(--old-order-soft); color: var(--old-order); }
.swap[aria-pressed="true"] { background: var(--old-order); color: var(--background); }
.order :global(.best-swap:enabled) { background: var(--old-order-soft); color: var(--old-order); }

.new-boat { display: grid; grid-template-columns: minmax(0, 1fr) 5.4rem 4rem; gap: 0.5rem; }
.new-boat :is(input, select) { width: 100%; min-width: 0; }
.new-boat > :is(button, small) { grid-column: 1 / -1; justify-self: stretch; }
