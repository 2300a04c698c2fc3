.concluding { display: grid; gap: 1.4rem; }
h1 { font-size: clamp(1.45rem, 3vw, 2rem); }
h2 { font-size: 1.15rem; }
hgroup p { color: inherit; }

.pair { display: grid; grid-template-columns: repeat(2, minmax(0, 1fr)); gap: 1.2rem; }
.unchanged { align-items: start; }

figure { position: relative; border: 2.5px solid var(--outline); box-shadow: 5px 5px 0 var(--outline); }
figure :global(.zoomable-frame) { border: 0; border-radius: 0; }
figcaption { position: absolute; inset: -0.7rem auto auto 0.6rem; }

.doubts { padding: 1rem 1.2rem; border: 2px dashed var(--muted-foreground); border-radius: 12px; background: var(--paper); }
.doubts ul { margin: 0.5rem 0 0; padding-left: 1.2rem; }

.stacks + small { margin-top: -0.5rem; }

footer { display: flex; flex-wrap: wrap; gap: 0.6rem; }

@media (max-width: 44rem) {
  .pair { grid-template-columns: minmax(0, 1fr); }
}
