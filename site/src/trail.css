.trail { display: grid; gap: 0.75rem; }
.tally b { display: block; color: var(--fox); font: 800 2.2rem/1.1 var(--font-heading); }

ol { display: grid; grid-template-columns: repeat(auto-fill, minmax(14rem, 1fr)); gap: 0.4rem; margin: 0; padding: 0; list-style: none; }

button {
  display: grid;
  grid-template-columns: 4rem minmax(0, 1fr);
  gap: 0.6rem;
  align-items: center;
  width: 100%;
  height: 100%;
  padding: 0.4rem;
  border: 1.5px solid var(--rule);
  border-radius: 8px;
  background: var(--sheet);
  font-size: 0.85rem;
  line-height: 1.25;
  text-align: start;
  white-space: normal;
}

button:hover { border-color: var(--ink); }
button > :global(canvas), .blank { border: 1.5px solid var(--outline); }
.blank { display: grid; place-items: center; aspect-ratio: 4 / 3; background: var(--paper); font-size: 1.3rem; font-weight: 800; }
small { display: block; color: var(--muted-foreground); font-size: 0.75rem; }

/* On a row of its own, so that it parts the rounds however many columns there are. */
.made { grid-column: 1 / -1; }
.made .blank { background: var(--yellow); color: var(--on-yellow); }
