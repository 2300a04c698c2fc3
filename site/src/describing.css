.describing {
  display: grid;
  grid-template-columns: minmax(0, 1fr) 21rem;
  gap: 2rem;
  align-items: start;
}

/* It's tight enough for the usual four rows to clear the footer at 1280 by 800. */
.form { display: grid; gap: 0.7rem; }
h2 { margin: 0; font-size: 1.4rem; }
h2 + p { margin-block: -0.4rem 0; }

.extras { display: flex; flex-flow: row wrap; gap: 0.4rem 1.25rem; margin: 0; }
.extras legend { float: left; width: auto; margin: 0; }

.layer-list { display: grid; gap: 0.4rem; }
.layer-list > :global(li) {
  padding: 0.35rem 0.6rem 0.35rem 0.3rem;
  border: 1.5px solid var(--rule);
  border-radius: 8px;
  background: var(--sheet);
}

.layer-row {
  display: grid;
  flex: 1;
  grid-template-columns: 4.75rem minmax(0, 1fr) 21rem;
  gap: 0.4rem 0.8rem;
  align-items: center;
  min-width: 0;
}

.layer-row:has(.shade) { grid-template-columns: 4.75rem minmax(6rem, 1fr) auto minmax(0, 21rem); }
.shade input { width: 100%; }

.layer-row > :global(canvas) { border: 1.5px solid var(--outline); background: var(--checks); }
.layer-name { display: grid; }
.layer-name small, .order-note small, figcaption { color: var(--muted-foreground); font-size: 0.85rem; }

.dials { display: grid; grid-template-columns: repeat(2, minmax(0, 1fr)); gap: 0.5rem; }
.dials:empty { display: none; }
.dials label, .shade { gap: 0.1rem; font-size: 0.78rem; }
.dials select { width: 100%; font-size: 0.9rem; }
.told select { border-color: var(--primary); font-weight: 700; }

.order-note { display: flex; flex-wrap: wrap; gap: 0.15rem 1rem; align-items: center; }

/* The way on stays in sight, however long the form is. */
footer {
  position: sticky;
  bottom: 0;
  display: flex;
  justify-content: end;
  margin: -0.7rem -0.3rem -0.6rem;
  padding: 0.7rem 0.3rem;
  border-top: 1.5px solid var(--rule);
  background: var(--sheet);
}

details { border: 0; font-size: 0.9rem; }
dl { display: grid; grid-template-columns: minmax(0, 9rem) minmax(0, 1fr); gap: 0.4rem 1rem; margin-top: 0.5rem; }
dt { font-weight: 700; }
dd { margin: 0; }

.preview { display: grid; gap: 0.75rem; }
figcaption { margin-top: 0.35rem; }

/* Each pane is placed by its depth, so it glides when the order changes. */
.exploded { --step: 2.9rem; position: relative; height: calc(var(--count) * var(--step) + 5.5rem); }
.pane {
  position: absolute;
  z-index: calc(9 - var(--depth));
  display: flex;
  align-items: center;
  justify-content: space-between;
  width: 100%;
  height: 8.4rem;
  translate: 0 calc(var(--depth) * var(--step));
  transition: translate 0.35s;
}

.pane > :global(canvas) {
  width: 12rem;
  margin-left: 1.1rem;
  border: 2px solid var(--outline);
  background: light-dark(rgb(255 255 255 / 0.45), rgb(255 255 255 / 0.6));
  transform: rotateX(56deg) rotateZ(-26deg);
}

.pane span { font: 800 0.85rem var(--font-heading); }

@media (max-width: 68rem) {
  .describing { grid-template-columns: minmax(0, 1fr); }
  .preview { grid-template-columns: repeat(auto-fit, minmax(min(100%, 19rem), 21rem)); gap: 1rem 2rem; justify-content: center; }
  .preview > p { grid-column: 1 / -1; }
}

@media (max-width: 46rem) {
  .layer-row { grid-template-columns: 3.5rem minmax(0, 1fr); }
  .layer-row:has(.shade) { grid-template-columns: 3.5rem minmax(0, 1fr) auto; }
  .dials { grid-column: 1 / -1; }
  .extras legend { width: 100%; }
}
