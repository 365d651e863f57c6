.meeting {
  display: flex;
  flex-wrap: wrap;
  gap: 0.5rem;
  padding: 0.6rem 0.85rem 0.85rem;
  border: 1px solid var(--border);
  border-radius: var(--radius);
  background: var(--card);
}

.meeting.chosen { border-color: var(--gilt); box-shadow: 0 0 0 1px var(--gilt) }
header { flex-basis: 100% }
h3 { margin: 0; font: 700 1.1rem var(--font-book) }
input { width: auto; min-width: 0 }
.amount { align-self: center; min-width: 4.75rem }
.notice { flex: 1 1 14rem }
.blanks { flex-basis: 100% }
.blanks:empty { display: none }
