.preview {
  position: relative;
  height: 100%;
  padding: 0 clamp(0.6rem, 3%, 2rem) 3rem;
  overflow-y: auto;
  background: var(--baize);
  scrollbar-color: #fff5 transparent;
}

.blotter { max-width: 46rem; margin-inline: auto; container-type: inline-size }

header {
  --gap: 0.25rem;
  min-height: 2.9rem;
  padding-block: 0.4rem;
  background: none;
  color: var(--cream);
}

label { margin-inline-start: min(0.75rem, 1cqw); font-weight: 400 }
