aside { display: flex; flex-direction: column; gap: 1rem; padding: 1rem }
header { display: flex; align-items: center; justify-content: space-between }
p { margin: 0 }
.slider { width: 100%; min-width: 0; margin: 0 }

.order { font: italic 1.2rem / 1.3 var(--font-heading) }
.send { min-height: 2.75rem; font-size: 1.05rem }
details button { margin-top: 0.5rem }
.beds { display: grid; gap: 0.35rem; outline: none }
.bed { display: flex; align-items: center; gap: 0.35rem }
.bed select { flex: none; width: 5.9rem; min-height: 0; height: 1.9rem; padding-block: 0; padding-left: 0.45rem }
.bed button { flex: none }
.tilt { flex: none; width: 2rem; text-align: right }

.name {
  width: 1.75rem;
  height: 1.75rem;
  border: 2px solid var(--ink);
  border-radius: 50%;
  background: #f3c65f;
  font-weight: 700;
  text-align: center;
}

.name[aria-pressed="true"] { background: #1f6f78; color: white }
