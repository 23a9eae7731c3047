.stage { position: relative; aspect-ratio: 16 / 9; user-select: none }
canvas { position: absolute; inset: 0; width: 100%; height: 100%; touch-action: pinch-zoom }
.can-carry { cursor: move }
.can-pull { cursor: grab }

.limit {
  position: absolute;
  inset: 0.7rem 1.5rem auto auto;
  margin: 0;
  padding: 0.2em 0.8em;
  border-radius: 1em;
  background: #fffaf0e0;
  pointer-events: none;
}

.limit strong { color: var(--crack) }
