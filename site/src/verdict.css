.verdict {
  display: flex;
  align-items: center;
  justify-content: space-between;
  gap: 1.25rem;
  margin: 0 0.5rem 0.5rem;
  padding: 0.35rem 1rem;
  border: 2px solid var(--edge);
  border-radius: 12px;
}

.won { border-color: var(--safe) }
.won h2 { color: var(--safe) }
h2 { font-size: 1.4rem }
p { margin: 0 }
button { flex: none }
