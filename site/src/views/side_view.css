.side-view { overflow: auto hidden; }

@media (prefers-reduced-motion: no-preference) {
  .side-view { scroll-behavior: smooth; }
}

.picture { position: relative; }

.lock-label, .pound-label, .end-label {
  position: absolute;
  display: flex;
  flex-direction: column;
  align-items: center;
  font-size: 0.75rem;
  line-height: 1.25;
  white-space: nowrap;
}

b { max-width: 7.5rem; overflow: hidden; font-weight: 600; text-overflow: ellipsis; }
.pound-label b { max-width: 104%; }
.lock-label { translate: -50% calc(-100% - 1.3rem); }
.pound-label, .end-label { translate: -50% 0.2rem; }
.end-label { color: var(--muted-foreground); font-style: italic; }

.flag {
  margin-top: 0.15rem;
  padding: 0 0.4rem;
  border-radius: 1rem;
  background: var(--destructive-fill);
  color: var(--destructive-foreground);
  font-size: 0.7rem;
}

.key { position: absolute; bottom: 0.3rem; left: 0.75rem; color: var(--muted-foreground); font-size: 0.75rem; }
