.transport { display: flex; flex-wrap: wrap; align-items: center; gap: 0.35rem; padding: 0.45rem 0.75rem }
.slider { flex: 100 1 3rem; width: 3rem; margin: 0 }
.clock { width: 2.9rem }

.tally { display: flex; flex: 1 1 auto; flex-wrap: wrap; justify-content: space-around; gap: 0 0.4rem; margin: 0 0 0 0.5rem; padding: 0; list-style: none }
.tally li { margin: 0 }
.tally b { display: inline-block; width: 2ch; font-size: 1.2rem; text-align: right }
.delivered { color: var(--safe) }
.broken { color: var(--crack) }
