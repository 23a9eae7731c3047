.verdict {
  position: absolute;
  top: 0.7rem;
  left: 46%;
  translate: -50%;
  display: flex;
  align-items: center;
  justify-content: space-between;
  gap: 1.25rem;
  padding: 0.5rem 1rem;
  border: 2px solid var(--edge);
  border-radius: 12px;
  background: var(--paper);
  box-shadow: 0 6px 20px #3a241830;
}

.won { border-color: var(--safe) }
.won h2 { color: var(--safe) }
h2 { font-size: 1.4rem }
p { margin: 0 }
button { flex: none }

@media (max-width: 60rem) {
  .verdict { position: static; translate: none; margin: 0.5rem; box-shadow: none }
}
