.reunion {
  display: grid;
  grid-template: auto 1fr / minmax(0, 1fr);
  min-height: 100dvh;
  overflow: clip;
  background: radial-gradient(circle at 38% 55%, var(--sea) 30%, var(--deep-sea));
}

h1 { margin: 0 auto 0 0 }
main { display: grid }

.sea { container-type: size; display: grid; place-items: center }
.notebook { position: relative; display: flex; flex-direction: column; gap: 0.75rem }

.offers { display: flex; flex-wrap: wrap; gap: 0.5rem }
.offers button { flex: auto; padding-inline: 0.6rem }

#nudge {
  margin: 0;
  padding: 0.45rem 0.7rem;
  border-inline-start: 3px solid var(--gold);
  border-radius: 0 8px 8px 0;
  background: color-mix(in oklab, var(--gold) 22%, var(--paper));
  font: 1.0625rem / 1.3 var(--font-heading);
  scroll-margin-bottom: 0.5rem;
}

/* A long card scrolls by itself, so that the island keeps its size. */
@media (width >= 52rem) {
  .notebook { contain: size; min-height: 20rem; overflow-y: auto; border-radius: 16px; scrollbar-width: thin }
}

@media (width < 52rem) {
  h1 { font-size: 1.4rem }
  .sea { height: min(100vw, 85svh); margin-inline: -1.5rem }

  /* No other card comes between a nudge and the island. */
  .nudging { order: -2 }
}

/* A short phone has no room for the buttons between them either. */
@media (width < 52rem) and (height < 40rem) {
  #nudge { order: -1 }
}
