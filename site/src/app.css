.reunion {
  display: grid;
  grid-template-rows: auto 1fr;
  min-height: 100dvh;
  overflow: clip;
  background: radial-gradient(circle at 38% 55%, var(--sea) 30%, var(--deep-sea));
}

header { position: relative; padding: 0.9rem 1.25rem 0; color: #fff }

main {
  display: grid;
  grid-template-columns: 1fr 22.5rem;
  gap: 1.25rem;
  padding: 0.75rem 1.25rem 1rem;
}

.sea { container-type: size; display: grid; place-items: center }
.notebook { position: relative; display: flex; flex-direction: column; gap: 0.75rem }
