/* A long story scrolls by itself, so that the island and the buttons can stay on the screen. */
ol {
  max-height: max(7rem, var(--line-room), 100svh - 24rem);
  margin: 0;
  padding: 0;
  overflow-y: auto;
  scrollbar-width: thin;
  list-style: none;
}

li { margin: 0; scroll-margin-block: 1px }

li button {
  display: block;
  width: 100%;
  padding: 0.45rem 0.7rem;
  border-inline-start: 3px solid var(--line);
  border-radius: 0 8px 8px 0;
  font: 1.0625rem / 1.3 var(--font-heading);
  text-align: start;
  white-space: normal;
  outline-offset: -2px;
  opacity: 0.7;
  transition: opacity 0.3s, background 0.3s;

  &[aria-current="step"] { border-color: var(--love); background: var(--blush); opacity: 1 }
}

/* On a phone, the words go right under the scene that they tell. */
@media (width < 52rem) {
  #hint { order: -2 }
  ol { max-height: max(var(--line-room), 100svh - 100vw - 6.5rem) }
  li button { font-size: 1rem }
}

/* On a phone that's on its side, the buttons go beside the words. */
@media (width < 52rem) and (height < 30rem) and (orientation: landscape) {
  #hint { flex-direction: row; padding-block: 0.5rem }
  ol { flex: 1 }
  .row { flex-direction: column; gap: 0.25rem }
  #advice { max-width: 11rem; line-height: 1.15; white-space: normal }
}
