.story { display: grid; gap: 0.3rem; margin-bottom: 0.4rem }
h2 { margin: 0; font: 1.2rem var(--font-book); overflow-wrap: anywhere }

.step {
  display: grid;
  grid-template-columns: 3.2rem minmax(0, 1fr);
  align-items: baseline;
  gap: 0.5rem;
}

.number {
  padding-block: 0.1rem;
  border-radius: 1rem;
  background: var(--gilt);
  color: var(--ink);
  font-size: 0.78rem;
  text-align: center;
}

.unread { --note-background: transparent; --note-border-style: dashed }
.unread .number { background: var(--muted); color: var(--muted-foreground) }
