.ready { display: flex; align-items: center; gap: 0.35rem; color: #cfe3cf; font-size: 0.85rem }
.to-check { background: var(--gilt); color: var(--ink) }

.concern {
  display: flex;
  align-items: center;
  justify-content: space-between;
  gap: 0.75rem;
  width: 100%;
  padding: 0.4rem;
  border-radius: var(--radius);
  text-align: start;
  white-space: normal;
}

.concern:hover { background: var(--muted) }
