.concluding { display: grid; gap: 1.4rem; }
h1 { font-size: clamp(1.45rem, 3vw, 2rem); }
h2 { font-size: 1.15rem; }
hgroup p { color: inherit; }

.pair { display: grid; grid-template-columns: repeat(2, minmax(0, 1fr)); gap: 1.2rem; }

figure { position: relative; border: 2.5px solid var(--outline); box-shadow: 5px 5px 0 var(--outline); }
figure :global(.zoomable-frame) { border: 0; border-radius: 0; }
figcaption { position: absolute; inset: -0.7rem auto auto 0.6rem; }

.changes ol { margin: 0.5rem 0 0; padding: 0; list-style: none; counter-reset: change; }
.changes li {
  display: grid;
  grid-template-columns: auto minmax(0, 1fr) 17rem;
  gap: 0.6rem 0.9rem;
  align-items: start;
  padding-block: 0.9rem;
  border-top: 1.5px solid var(--rule);
  counter-increment: change;
}

.changes li:last-child { padding-bottom: 0; }
.changes li::before {
  content: counter(change);
  display: grid;
  place-items: center;
  width: 1.9rem;
  height: 1.9rem;
  border: 2px solid var(--outline);
  border-radius: 50%;
  background: var(--yellow);
  color: var(--on-yellow);
  font: 800 1rem var(--font-heading);
}

.words { display: grid; gap: 0.3rem; font-size: 0.93rem; }
h3 { padding-top: 0.2rem; font-size: 1.05rem; }

.step-pictures { display: grid; grid-template-columns: minmax(0, 1fr) auto minmax(0, 1fr); gap: 0.25rem; align-items: center; }
.step-pictures > :global(canvas) { border: 2px solid var(--outline); }

.doubts { padding: 1rem 1.2rem; border: 2px dashed var(--muted-foreground); border-radius: 12px; background: var(--paper); }
.doubts ul { margin: 0.5rem 0 0; padding-left: 1.2rem; }

.stacks + small { margin-top: -0.5rem; }

footer { display: flex; flex-wrap: wrap; gap: 0.6rem; }

@media (max-width: 44rem) {
  .pair { grid-template-columns: minmax(0, 1fr); }
  .changes li { grid-template-columns: auto minmax(0, 1fr); }
  .step-pictures { grid-column: 1 / -1; }
}
