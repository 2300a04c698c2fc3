.asking { display: grid; gap: 1.1rem; padding: 0; border: 0; }
h1 { font-size: clamp(1.45rem, 3vw, 2rem); }
hgroup p { color: inherit; }

.stroke { max-width: 46rem; margin-top: 0.4rem; color: var(--muted-foreground); font-size: 0.85rem; }
.paint { white-space: nowrap; }
.paint code { padding: 0; background: none; }
.swatch { display: inline-block; width: 1.1em; height: 1.1em; margin-right: 0.25em; border: 1.5px solid var(--outline); border-radius: 3px; vertical-align: -0.2em; }

.choices {
  --columns: 3;
  display: grid;
  grid-template-columns: repeat(var(--columns), minmax(0, 1fr));
  gap: 1.1rem;
  margin: 0;
  padding: 0;
  list-style: none;
}

.choices[data-count="2"] { --columns: 2; }
.choices[data-count="4"] { --columns: 2; max-width: 41rem; }
.choices[data-count="7"] { --columns: 4; }

.choice {
  display: grid;
  align-content: start;
  gap: 0;
  width: 100%;
  height: 100%;
  padding: 0;
  overflow: hidden;
  border: 2.5px solid var(--outline);
  border-radius: 8px;
  background: var(--sheet);
  box-shadow: 4px 4px 0 var(--outline);
  cursor: pointer;
  transition: translate 0.12s, box-shadow 0.12s, background 0.12s;
}

.choice > :global(canvas) { border-bottom: 2.5px solid var(--outline); }
.choice span { padding: 0.5rem 0.7rem; font-weight: 700; line-height: 1.25; text-align: start; white-space: normal; }
.choice:focus-visible { outline: 3px solid var(--primary); outline-offset: 5px; }

/* The hover is the list item's, which stays put. The choice would lift out from under the pointer. */
@media (hover: hover) {
  li:hover > .choice { translate: -2px -2px; background: var(--yellow); color: var(--on-yellow); box-shadow: 7px 7px 0 var(--outline); }
}

footer { display: flex; flex-wrap: wrap; gap: 0.6rem; align-items: center; margin-top: 0.4rem; }
footer small { flex: 1 1 16rem; color: var(--muted-foreground); }

.hide-first {
  display: flex;
  flex-wrap: wrap;
  gap: 0.6rem 1rem;
  align-items: center;
  padding: 0.75rem 1rem;
  border: 2.5px solid var(--outline);
  background: var(--yellow);
  color: var(--on-yellow);
}

.hide-first p { flex: 1 1 16rem; }
.eye { display: flex; gap: 0.5rem; align-items: center; padding: 0.5rem 0.9rem; border-radius: 6px; background: var(--on-yellow); color: #fff; font-weight: 700; }

@media (max-width: 44rem) {
  .choices[data-count] { --columns: 2; gap: 0.7rem; }
  .choice span { padding: 0.4rem 0.5rem; font-size: 0.85rem; }
}
