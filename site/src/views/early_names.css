.early-name {
  display: flex;
  flex-wrap: wrap;
  align-items: center;
  gap: 0 0.5rem;
  margin: 0;
  padding: 0.3rem 0.75rem;
  background: #e2c78c44;
  font-size: 0.82rem;
}

.early-name span { flex: 1 1 12rem }
