.dances {
  display: grid;
  grid-template-columns: repeat(4, 1fr);
  margin: 0;
  padding: 0;
  list-style: none;
  font-size: 0.75rem;

  li { display: grid; justify-items: center; gap: 0.2rem; margin: 0 }
  svg { width: 4.5rem; max-width: 100% }
  circle { fill: color-mix(in oklab, var(--dance) 58%, #fff) }
}

.rule { display: grid; grid-template-columns: 2.9rem 1fr; align-items: start; gap: 0.6rem }
.love { fill: var(--love); scale: 1.2 }
