.cover { display: flex; flex-wrap: wrap; gap: 0.75rem; margin-bottom: 0.75rem }
.cover label { flex: 1 1 16rem }

.chapter-row {
  display: flex;
  align-items: center;
  gap: 0.25rem;
  border-bottom: 1px solid var(--border);
}

.chapter-row > span { min-width: 1.6rem; font-variant-numeric: tabular-nums }
