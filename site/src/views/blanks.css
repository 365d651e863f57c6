.name-warning {
  display: flex;
  flex-wrap: wrap;
  align-items: center;
  gap: 0 0.5rem;
  margin: 0;
  padding: 0.3rem 0.75rem;
  background: #e2c78c44;
  font-size: 0.82rem;
  overflow-wrap: anywhere;
}

.name-warning span { flex: 1 1 85% }
.name-warning.allowed { background: var(--muted) }
.name-warning small { flex: 1 1 9rem; padding-inline-start: 1.4rem; font-size: inherit }
.name-warning :is(button, em) { margin-inline-start: auto }
.name-warning i { font: 0.9rem var(--font-book) }
.name-warning mark { padding-inline: 0.15em; background: var(--gilt); color: var(--ink) }
