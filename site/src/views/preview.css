.preview {
  position: relative;
  height: 100%;
  padding: 0 clamp(0.6rem, 3%, 2rem) 3rem;
  overflow-y: auto;
  background: var(--baize);
  scrollbar-color: #fff5 transparent;
}

.blotter { max-width: 46rem; margin-inline: auto; container-type: inline-size }

header {
  --gap: 0.25rem;
  min-height: 2.9rem;
  padding-block: 0.4rem;
  background: none;
  color: var(--cream);
}

label { margin-inline-start: min(0.75rem, 1cqw); font-weight: 400 }
.segmented { flex: none; width: auto; margin-inline-end: 0.25rem; background: #0003 }
.segmented [aria-pressed="true"] { background: var(--cream); color: var(--ink) }
.picker { display: flex; align-items: center; gap: 0.25rem }

select {
  width: 8.5rem;
  height: 1.9rem;
  min-height: 0;
  padding-block: 0;
  border-color: #fff3;
  background-color: var(--cloth);
  text-overflow: ellipsis;
}
