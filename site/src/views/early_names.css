.early-name {
  display: flex;
  flex-wrap: wrap;
  align-items: center;
  gap: 0 0.5rem;
  margin: 0;
  padding: 0.3rem 0.75rem;
  background: #e2c78c44;
  font-size: 0.82rem;
  overflow-wrap: anywhere;
}

.early-name span { flex: 1 1 85% }
.early-name.allowed { background: var(--muted) }
.early-name small { flex: 1 1 9rem; padding-inline-start: 1.4rem; font-size: inherit }
.early-name :is(button, em) { margin-inline-start: auto }
.early-name i { font: 0.9rem var(--font-book) }
.early-name mark { padding-inline: 0.15em; background: var(--gilt); color: var(--ink) }
