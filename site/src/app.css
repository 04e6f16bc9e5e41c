.reunion {
  display: grid;
  grid-template-rows: auto 1fr;
  min-height: 100dvh;
  overflow: clip;
  background: radial-gradient(circle at 38% 55%, var(--sea) 30%, var(--deep-sea));
}

h1 { margin-inline-end: auto }
main { display: grid }

.sea { container-type: size; display: grid; place-items: center }
.notebook { position: relative; display: flex; flex-direction: column; gap: 0.75rem }
