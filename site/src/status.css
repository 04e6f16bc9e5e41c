.tally {
  display: grid;
  grid-template-columns: 1fr 1fr;
  gap: 1rem;
  margin: 0;
  font-size: 0.875rem;

  /* The background draws a progress bar under the words. */
  div {
    display: flex;
    justify-content: space-between;
    align-items: baseline;
    padding-bottom: 9px;
    background: linear-gradient(to right, var(--love) var(--done), var(--line) 0) bottom / 100% 5px no-repeat;
  }

  dd { margin: 0; font-weight: 600 }
}

#star {
  display: flex;
  align-items: center;
  gap: 0.4rem;
  margin: 0;
  font-size: 0.875rem;

  &:not(.star-gone) :global(svg) { color: var(--gold) }
  &.star-earned :global(svg) { fill: currentColor }
}

#troubles {
  margin: 0;
  padding: 0.6rem 1rem;
  border-radius: 16px;
  background: color-mix(in oklab, var(--alarm) 14%, var(--paper));
  color: light-dark(#a31515, #ffb4ab);
  list-style: none;

  /* It stays in the page while it's empty, so that a screen reader hears its first item. */
  &:not(:has(li)) { position: absolute; padding: 0 }
}
