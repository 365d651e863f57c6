.editions {
  display: grid;
  grid-template-columns: repeat(auto-fill, minmax(16rem, 1fr));
  gap: 0.5rem 1.5rem;
}

.edition { display: flex; align-items: center; gap: 0.5rem }
.edition input { flex: 1; width: 0; min-width: 0 }
.edition:not(:last-child) { margin-bottom: 0.3rem }
