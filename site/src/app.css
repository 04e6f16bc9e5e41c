.reunion {
  display: grid;
  grid-template: auto 1fr / minmax(0, 1fr);
  min-height: 100dvh;
  overflow: clip;
  background: radial-gradient(circle at 38% 55%, var(--sea) 30%, var(--deep-sea));
}

h1 { margin: 0 auto 0 0 }
main { display: grid }

.sea { container-type: size; display: grid; place-items: center }
.notebook { position: relative; display: flex; flex-direction: column; gap: 0.75rem }

/* A long card scrolls by itself, so that the island keeps its size. */
@media (width >= 52rem) {
  .notebook { contain: size; min-height: 20rem; overflow-y: auto; border-radius: 16px; scrollbar-width: thin }
}

@media (width < 52rem) {
  h1 { font-size: 1.4rem }
  .sea { height: min(100vw, 85svh); margin-inline: -1.5rem }

  /* On a phone that's on its side, the island makes room for a hint's line. */
  .sea.staged { max-height: calc(100svh - 7rem) }
}
