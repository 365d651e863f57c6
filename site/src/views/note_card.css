.note {
  border: 1px var(--note-border-style, solid) var(--border);
  border-radius: var(--radius);
  background: var(--note-background, var(--card));
}

.note:hover { border-color: var(--kind) }
.note.open { border: 1px solid var(--kind); background: var(--card); box-shadow: 0 4px 16px #0002 }

.summary {
  display: flex;
  flex-wrap: wrap;
  align-items: baseline;
  justify-content: start;
  gap: 0 0.75rem;
  width: 100%;
  padding: 0.45rem 0.75rem;
  text-align: start;
  white-space: normal;
  overflow-wrap: anywhere;
}

.summary b { flex: 0 0 9.2rem; color: var(--kind); font-size: 0.8rem; font-weight: 600 }
.summary span { flex: 1 1 16rem; font: 1rem / 1.35 var(--font-book) }
.quotation .summary span { font-style: italic }
.asked-at { flex: 1 0 100%; color: var(--kind); font-size: 0.8rem; text-align: end }

form {
  display: flex;
  flex-flow: row wrap;
  align-items: end;
  gap: 0.75rem;
  max-width: none;
  padding: 0.85rem;
}

label { flex: 1 1 10rem; min-width: 0 }
label.whole-row { flex-basis: 100% }
select { width: 100%; min-width: 0 }
textarea, input { font: 1.05rem / 1.35 var(--font-book) }
