.scroller { overflow: auto hidden; }

@media (prefers-reduced-motion: no-preference) {
  .scroller { scroll-behavior: smooth; }
}

.picture { position: relative; min-width: var(--least-width); }

.lock-label, .pound-label, .end-label {
  position: absolute;
  display: flex;
  flex-direction: column;
  align-items: center;
  font-size: 0.75rem;
  line-height: 1.25;
  white-space: nowrap;
}

b { max-width: 7.5rem; overflow: hidden; font-weight: 600; text-overflow: ellipsis; }
.pound-label b { max-width: 104%; }
.lock-label { translate: -50% calc(-100% - 1.3rem); }
.pound-label, .end-label { translate: -50% 0.2rem; }
.end-label { color: var(--muted-foreground); font-style: italic; }

.flag {
  margin-top: 0.15rem;
  padding: 0 0.4rem;
  border-radius: 1rem;
  background: var(--destructive-fill);
  color: var(--destructive-foreground);
  font-size: 0.7rem;
}

/* If the whole picture fits, the key is pulled up onto its empty corner. If it scrolls, labels pass
   through that corner, so the margin is 0 and the key has a line of its own. */
.side-view .key {
  position: relative;
  width: fit-content;
  margin-top: clamp(-1lh - 0.6rem, (var(--least-width) - 100%) * 1000, 0px);
  padding: 0.3rem 0.75rem;
  color: var(--muted-foreground);
  font-size: 0.75rem;
}
