.chapter {
  display: grid;
  grid-template-columns: minmax(0, 1fr);
  gap: 0.3rem;
  margin-bottom: 1.1rem;
  scroll-margin-top: 1rem;
}

header { display: flex; flex-wrap: wrap; align-items: center; gap: 0 0.3rem }

h2 {
  display: grid;
  place-items: center;
  min-width: 1.8rem;
  height: 1.8rem;
  margin: 0;
  border-radius: 1rem;
  background: var(--gilt);
  color: var(--ink);
  font-size: 0.95rem;
}

input {
  flex: 1 1 10rem;
  min-width: 0;
  padding-inline: 0.35rem;
  background: none;
  box-shadow: none;
  font: 1.2rem var(--font-book);
  text-overflow: ellipsis;
}

input:not(:hover, :focus) { border-color: transparent }

.adders { display: flex; margin-inline-start: auto }
.adders .ghost { gap: 0.2rem; padding-inline: 0.45rem; color: var(--kind) }

.unread { --note-background: transparent; --note-border-style: dashed }
.unread h2 { background: var(--muted); color: var(--muted-foreground) }
.unread input { color: var(--muted-foreground) }

.bookmark {
  --color: #87504f;
  display: flex;
  flex-wrap: wrap;
  align-items: center;
  gap: 0.25rem 0.75rem;
  margin: 1.5rem 0;
  color: var(--muted-foreground);
  font-size: 0.85rem;
}

.bookmark.chosen { --color: var(--ribbon) }
.bookmark::after { content: ""; flex: 1; border-top: 1px solid var(--color) }

.bookmark b {
  margin-inline-start: -1.25rem;
  padding: 0.3rem 1.8rem 0.3rem 1.25rem;
  background: var(--color);
  clip-path: polygon(0 0, 100% 0, calc(100% - 0.7rem) 50%, 100% 100%, 0 100%);
  color: #fff;
  font: 1rem var(--font-book);
}
