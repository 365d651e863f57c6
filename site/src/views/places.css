.places { max-height: max(20rem, 100dvh - 17.5rem) }
.places :global(td) { padding-block: 0.2rem }

input {
  width: 5.4rem;
  height: 1.9rem;
  min-height: 0;
  padding: 0 0.5rem;
  font-variant-numeric: tabular-nums;
  text-align: end;
  scroll-margin-block: 4rem;
}

input:not(:focus, [aria-invalid="true"]) { border-color: var(--border) }
input.gap:not(:focus) { border: 1px dashed #b7862a; background: #e2c78c33 }
