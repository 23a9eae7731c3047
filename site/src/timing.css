.timing { display: grid; gap: 0.25rem; padding: 0.5rem 1rem; border-top: 1px solid var(--edge) }
.lane { display: grid; grid-template-columns: 1.25rem 1fr; align-items: center }

/* Numbers that would overlap go in rows, and the track grows to hold them. */
.track {
  --number-width: 1.6em;
  --row-height: 2em;
  position: relative;
  height: calc(1.5rem + var(--last-row) * var(--row-height));
  border-radius: 4px;
  background: #f1e5d0;
  font-size: 0.62rem;
}

/* It's measured to find how many numbers fit in a row, so its height is the room that one needs. */
.ruler { width: 100%; height: calc(var(--number-width) + 1px) }
.track > div { position: absolute; inset-block: 0 }
.tight { background: var(--tight) }
.slack { background: var(--slack) }
.playhead { width: 2px; background: var(--ink) }

.visit {
  position: absolute;
  top: calc(0.75rem + var(--row) * var(--row-height));
  translate: -50% -50%;
  width: var(--number-width);
  border: 1px solid var(--ink);
  border-radius: 50% / 60% 60% 40% 40%;
  background: var(--paper);
  font-weight: 700;
  line-height: 1.7;
  text-align: center;
}

footer { display: flex; flex-wrap: wrap; gap: 0.1rem 1rem; font-size: 0.8rem }
i { display: inline-block; width: 0.8em; height: 0.8em; margin-right: 0.4em; border-radius: 2px }
.energy { margin-left: auto; font-variant-numeric: tabular-nums }
