.stage { position: relative; aspect-ratio: 16 / 9; user-select: none }
canvas { position: absolute; inset: 0; width: 100%; height: 100%; touch-action: pinch-zoom }
.can-carry { cursor: move }
.can-pull { cursor: grab }

/* The height is fixed, or new advice could move the canyon from under a finger. */
.notes { display: flex; align-items: center; gap: 1rem; height: 2rem; padding-inline: 1rem; line-height: 1.1 }
p { margin: 0 }
.limit { margin-left: auto }
.speckled-limit { padding: 0 1rem 0.4rem; line-height: 1.1; text-align: right }
.limit strong, .speckled-limit strong { color: var(--crack); white-space: nowrap }

@media (max-width: 48rem) {
  .notes, .speckled-limit { padding-inline: 0.5rem; font-size: 0.7rem }
}
