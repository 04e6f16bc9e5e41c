.reunion {
  display: grid;
  grid-template-rows: auto 1fr;
  min-height: 100dvh;
  overflow: clip;
  background: radial-gradient(circle at 38% 55%, var(--sea) 30%, var(--deep-sea));
}

header { padding: 0.9rem 1.25rem 0; color: #fff }
main { container-type: size; display: grid; place-items: center }
