.cover {
  display: grid;
  grid-template-columns: minmax(0, 2fr) minmax(0, 3.4fr);
  gap: 1.25rem 2rem;
  align-items: center;
  margin-block: 0 1.6rem;
}

h1 { font-size: clamp(2.1rem, 4.2vw, 3.3rem); line-height: 1.02; }
h1 em { display: block; color: var(--fox); font-style: normal; }
hgroup p { margin-top: 0.8rem; color: inherit; font-size: 1.05rem; }

.strip { display: grid; grid-template-columns: repeat(3, minmax(0, 1fr)); gap: clamp(0.4rem, 1vw, 0.9rem); }
figure { position: relative; rotate: -1.5deg; box-shadow: 4px 4px 0 var(--outline); }
figure:nth-child(2) { rotate: 1.2deg; }
figcaption { position: absolute; inset: auto auto -0.8rem 0.4rem; }

@media (max-width: 56rem) {
  .cover { grid-template-columns: minmax(0, 1fr); }
}

@media (max-width: 36rem) {
  figcaption.caption {
    position: static;
    width: auto;
    padding-inline: 0.1rem;
    border-top: 0;
    font-size: 0.62rem;
    letter-spacing: 0;
    text-align: center;
    text-transform: none;
  }

  figure { display: grid; grid-template-rows: auto 1fr; }
}
