.timing { display: grid; gap: 0.25rem; padding: 0.5rem 1rem; border-top: 1px solid var(--edge) }
.lane { display: grid; grid-template-columns: 1.25rem 1fr; align-items: center }
.track { position: relative; height: 1.5rem; border-radius: 4px; background: #f1e5d0 }
.track > div { position: absolute; inset-block: 0 }
.tight { background: var(--tight) }
.slack { background: var(--slack) }
.playhead { width: 2px; background: var(--ink) }

.visit {
  position: absolute;
  top: 50%;
  translate: -50% -50%;
  width: 1.6em;
  border: 1px solid var(--ink);
  border-radius: 50% / 60% 60% 40% 40%;
  background: var(--paper);
  font-size: 0.62rem;
  font-weight: 700;
  line-height: 1.7;
  text-align: center;
}

footer { display: flex; flex-wrap: wrap; gap: 0.1rem 1rem; font-size: 0.8rem }
i { display: inline-block; width: 0.8em; height: 0.8em; margin-right: 0.4em; border-radius: 2px }
.energy { margin-left: auto; font-variant-numeric: tabular-nums }
