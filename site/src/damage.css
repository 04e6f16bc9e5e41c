#damage {
  flex-direction: row;
  align-items: center;
  background: light-dark(#fdebc8, #5c4516);
}

p { flex: 1; margin: 0 }

/* On a phone it's right under the island, unless a hint needs that place. */
@media (width < 52rem) {
  #damage { order: -1 }
}
