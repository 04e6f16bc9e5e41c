/* Makes room for a hint's line and the island together. fitting.stet says how this is used. Each
   size has a little to spare. */
.fitting {
  /* Three rows of words with their padding, which is enough for most lines. */
  --usual-line: 5.5rem;

  /* A line scrolls by whole pixels, so it needs one to spare at each end. */
  --line-room: max(var(--usual-line), var(--tallest-line) + 2px);

  /* Beside the island, the list always has room for four rows of words. */
  --shortest-list: 7rem;

  /* What shares the screen's height with the list there: the masthead, the card with the tally, and
     the hint's own padding and buttons. */
  --rest-of-column: 24rem;

  /* On a phone, the island is at most as tall as the screen is wide. Under it, the list shares
     what's left with the hint's own padding and buttons. */
  --rest-of-card: 6.5rem;

  /* The gap under the island, and the padding above the list. */
  --above-list: 1.5rem;
}

/* A long story scrolls by itself, so that the island and the buttons can stay on the screen. */
.staged :global(#hint ol) {
  max-height: max(var(--shortest-list), var(--line-room), 100svh - var(--rest-of-column));
  overflow-y: auto;
  scrollbar-width: thin;
}

.staged :global(#hint li) { scroll-margin-block: 1px }

/* On a phone, the words go right under the scene that they tell. The island keeps within the
   screen's sides, and shrinks if the line needs the room. */
@media (width < 52rem) {
  .staged :global(#hint) { order: -2 }
  .staged :global(#hint ol) { max-height: max(var(--line-room), 100svh - 100vw - var(--rest-of-card)) }
  .staged :global(.sea) { max-height: calc(100svh - var(--line-room) - var(--above-list)); margin-inline: -0.75rem }
}

/* On a phone that's on its side, the buttons go beside the words. The advice wraps, which leaves
   the words more width. */
@media (width < 52rem) and (height < 30rem) and (orientation: landscape) {
  .staged :global(#hint) { flex-direction: row; padding-block: 0.5rem }
  .staged :global(#hint ol) { flex: 1 }
  .staged :global(#hint .row) { flex-direction: column; gap: 0.25rem }
  .staged :global(#advice) { max-width: 11rem; line-height: 1.15; white-space: normal }
}
