input { min-width: 0; min-height: 1.9rem; height: 1.9rem; padding: 0 0.3rem; text-overflow: ellipsis; }
input:not(:hover, :focus) { border-color: transparent; background: none; box-shadow: none; }
input:first-child { font-weight: 600; }

.draft-warning {
  max-width: 17rem;
  padding: 0.35rem 0.6rem;
  border: 1px solid var(--destructive);
  border-radius: var(--radius);
  background: var(--popover);
  box-shadow: 0 2px 8px rgb(0 0 0 / 20%);
  color: var(--destructive);
  font-size: 0.85rem;
}

.draft-warning b { display: block; }
