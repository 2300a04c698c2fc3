.top-bar {
  display: flex;
  flex-wrap: wrap;
  gap: 0.5rem 2rem;
  align-items: center;
  justify-content: space-between;
  margin-bottom: 1.5rem;
}

.top-bar b { font: 800 1.15rem var(--font-heading); }
.round { margin: 0 auto 0 0; padding: 0.2rem 0.7rem; border-radius: 6px; background: var(--ink); color: var(--paper); font: 800 0.95rem/1.5 var(--font-heading); }
em { color: var(--fox); font-style: normal; }

ol { display: flex; gap: 0.3rem; margin: 0; padding: 0; list-style: none; counter-reset: stage; }
li { padding: 0.2rem 0.6rem; border: 2px solid transparent; font-size: 0.85rem; counter-increment: stage; }
li::before { content: counter(stage) ". "; }
li[aria-current] { border-color: var(--outline); background: var(--yellow); color: var(--on-yellow); font-weight: 700; }

.with-trail { display: grid; grid-template-columns: minmax(0, 1fr) 16rem; gap: 2rem; align-items: start; }

@media (max-width: 60rem) {
  .with-trail { grid-template-columns: minmax(0, 1fr); }
}

@media (max-width: 36rem) {
  ol { gap: 0; }
  li { padding-inline: 0.4rem; font-size: 0.78rem; }
  li::before { content: none; }
}
