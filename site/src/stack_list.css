section { --mark: light-dark(#ffd9cc, #7a2d17); padding: 1rem; }
.corrected { --mark: light-dark(#c4f0d8, #14583f); }
h2 { margin-bottom: 0.5rem; font-size: 1.15rem; }

ol { margin: 0; padding: 0; list-style: none; }
li { display: flex; gap: 0.7rem; align-items: center; padding-block: 0.45rem; border-top: 1.5px solid var(--rule); }
li > :global(canvas) { flex: none; width: 4rem; border: 1.5px solid var(--outline); background: var(--checks); }

/* Painting programs mark a clipped layer with a bent arrow. */
.clipped::before { content: "↴" / ""; scale: -1 1; font-size: 1.2rem; }

.tags { display: flex; flex-wrap: wrap; gap: 0.25rem; }
.tags > * { padding: 0.05rem 0.45rem; border: 1px solid var(--rule); border-radius: 1rem; font-size: 0.78rem; }
mark { border-color: transparent; background: var(--mark); color: inherit; font-weight: 700; }
