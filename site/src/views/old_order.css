.old-order {
  display: flex;
  flex-wrap: wrap;
  gap: 0.4rem 1rem;
  align-items: center;
  margin-bottom: 0.4rem;
  padding: 0.5rem 0.85rem;
  border-radius: var(--radius);
  background: var(--old-order-soft);
  font-size: 0.85rem;
}

.old-order > :first-child { flex: 1 1 22rem; }
.row { --gap: 0.4rem; }
b { color: var(--old-order); }
button { background: var(--card); }
