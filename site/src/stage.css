.stage { position: relative; aspect-ratio: 16 / 9; user-select: none }
canvas { position: absolute; inset: 0; width: 100%; height: 100%; touch-action: pinch-zoom }
.can-carry { cursor: move }
.can-pull { cursor: grab }

.limit, .advice {
  position: absolute;
  inset: 0.7rem 1.5rem auto auto;
  margin: 0;
  padding: 0.2em 0.8em;
  border-radius: 1em;
  background: #fffaf0e0;
  pointer-events: none;
}

.limit strong { color: var(--crack) }
.advice { inset: 0.7rem auto auto 18% }

@media (max-width: 48rem) {
  .limit, .advice { font-size: 0.7rem }
  .limit { inset: 0.3rem 0.5rem auto auto }
  .advice { inset: auto auto 0.1rem 0.3rem }
}
