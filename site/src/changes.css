header { display: flex; flex-wrap: wrap; gap: 0.5rem; align-items: center; margin-bottom: 0.8rem; }
h2 { flex: 1 0 auto; font-size: 1.15rem; }
select { width: auto; }

ol { margin: 0.5rem 0 0; padding: 0; list-style: none; counter-reset: change; }
li {
  display: grid;
  grid-template-columns: auto minmax(0, 1fr) 17rem;
  gap: 0.6rem 0.9rem;
  align-items: start;
  padding-block: 0.9rem;
  border-top: 1.5px solid var(--rule);
  counter-increment: change;
}

li:last-child { padding-bottom: 0; }
li::before {
  content: counter(change);
  display: grid;
  place-items: center;
  width: 1.9rem;
  height: 1.9rem;
  border: 2px solid var(--outline);
  border-radius: 50%;
  background: var(--yellow);
  color: var(--on-yellow);
  font: 800 1rem var(--font-heading);
}

.words { display: grid; gap: 0.3rem; font-size: 0.93rem; }
h3 { padding-top: 0.2rem; font-size: 1.05rem; }

.step-pictures { display: grid; grid-template-columns: minmax(0, 1fr) auto minmax(0, 1fr); gap: 0.25rem; align-items: center; }
.step-pictures > :global(canvas) { border: 2px solid var(--outline); }

.directions { padding-left: 0.6rem; border-left: 3px solid var(--primary); font-size: 0.88rem; }

.reminder { margin-top: 0.9rem; }
.reminder, .again { padding: 0.6rem 0.8rem; border-left: 4px solid var(--yellow); background: var(--paper); font-size: 0.93rem; }

footer { display: flex; justify-content: end; margin-top: 0.9rem; padding-top: 0.9rem; border-top: 1.5px solid var(--rule); }

@media (max-width: 44rem) {
  li { grid-template-columns: auto minmax(0, 1fr); }
  .step-pictures { grid-column: 1 / -1; }
}
