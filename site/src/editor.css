.editor { display: grid; grid-template-columns: minmax(0, 1fr); gap: 0.5rem }
.fields { display: grid; grid-auto-flow: column; grid-auto-columns: minmax(0, 1fr); gap: 0.35rem }
label { gap: 0.1rem; margin: 0; white-space: nowrap }
input { width: 100%; min-width: 0; margin: 0; padding-inline: 0.4rem }

header { display: flex; align-items: center; justify-content: space-between }
h2 { margin-top: 0.25rem }
i { font-size: 0.8rem; font-style: normal }
.parts { display: grid; gap: 0.25rem; outline: none }
.part { display: grid; grid-template-columns: 3.3rem repeat(2, minmax(0, 1fr)) 2.9rem 2rem; align-items: center; gap: 0.25rem }
.place { display: contents }

.mark {
  height: 1.75rem;
  border: 2px solid #1f6f78;
  border-radius: 1rem;
  font-size: 0.8rem;
  font-weight: 700;
  text-align: center;
  text-transform: capitalize;
}

.mark[aria-pressed="true"] { background: #1f6f78; color: white }

/* Four digits leave no room for a field's arrows. */
@media (max-width: 24rem) {
  input { appearance: textfield }
  input::-webkit-inner-spin-button { display: none }
}
