.carton {
  display: grid;
  grid-template-columns: repeat(6, 1fr);
  justify-items: center;
  gap: 0.3rem;
  padding: 0.45rem;
  border-radius: 10px;
  background: #dcc7a4;
  box-shadow: inset 0 -3px 0 #c5ad85;
}

.carton button {
  width: 1.95rem;
  height: 2.4rem;
  border-radius: 50% / 60% 60% 40% 40%;
  font-weight: 700;
  text-align: center;
}

.carton p { grid-column: 1 / -1; margin: 0 }
.carton [aria-pressed="true"] { box-shadow: 0 0 0 3px var(--ink) }
.waiting { background: radial-gradient(circle at 35% 30%, white, #f5e6cd) }
.flying { background: #c5ad85 }
.delivered { background: var(--safe); color: white }

/* A broken egg is its lower half, with a jagged rim. */
.broken {
  background:
    conic-gradient(from 150deg at top, var(--crack) 60deg, transparent 0) 0 12% / 25% 20% repeat-x,
    linear-gradient(transparent 29%, var(--crack) 0);
  color: white;
}

/* The spots are above and below the number, and a broken egg has only the lower ones. */
.speckled { position: relative }

.speckled::before, .speckled:not(.broken)::after {
  --spot: currentColor 1.6px, transparent 2.2px;
  content: "";
  position: absolute;
  inset: 0;
  opacity: 0.65;
  background:
    radial-gradient(circle at 22% 77%, var(--spot)),
    radial-gradient(circle at 41% 88%, var(--spot)),
    radial-gradient(circle at 58% 78%, var(--spot)),
    radial-gradient(circle at 76% 81%, var(--spot)),
    radial-gradient(circle at 87% 64%, var(--spot));
}

.speckled::after { transform: scale(-0.85, -1) }

.log { grid-column: 1 / -1; padding: 0.5rem 1rem; border: 1px solid var(--edge); --background: var(--paper) }
.over { color: var(--crack); font-weight: 700 }
