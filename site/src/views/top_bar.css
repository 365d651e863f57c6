.top-bar {
  --gap: 0.25rem;
  flex-wrap: nowrap;
  padding: 0.5rem 1.25rem;
  background: var(--cloth);
}

h1 {
  display: flex;
  flex: 1;
  align-items: center;
  gap: 0.5rem;
  margin: 0;
  color: var(--gilt);
  font-size: clamp(1rem, 4vw, 1.3rem);
  font-weight: 400;
  line-height: 1;
}

.print { margin-inline-start: 0.5rem; background: var(--cream); color: var(--ink) }
.print span { max-width: min(16rem, 22vw); overflow: hidden; text-overflow: ellipsis }
.print:hover { background: var(--gilt) }

@media (width < 40rem) {
  .top-bar { --gap: 0; padding-inline: 0.75rem }
  .top-bar > :global(button) { width: 2.25rem; min-width: 0; padding-inline: 0 }
  .top-bar > .print { flex-direction: column; gap: 0; width: auto; padding: 0 0.3rem; font-size: 0.65rem }
}
