@import "stet/look";

@palette { color: #12708c }

:root {
  --radius: 12px;
  --font-heading: "Iowan Old Style", "Palatino Linotype", Palatino, Georgia, serif;

  /* The island by day, and by moonlight. */
  --sea: light-dark(#1b86a3, #0e2440);
  --deep-sea: light-dark(#0f5c7d, #081428);
  --shallows: light-dark(#6fd3d2, #1f5573);
  --foam: light-dark(#f2fdfb, #7fa3bd);
  --wet-sand: light-dark(#dcc18c, #3b4058);
  --sand: light-dark(#f6e8c5, #565b74);
  --plot: light-dark(#ebd7a9, #474c65);
  --ink: light-dark(#54452a, #eef0f8);
  --blush: light-dark(#ffe6e4, #6a4a66);
  --love: light-dark(#e2648a, #f08bab);
  --alarm: #d61f1f;
  --gold: light-dark(#e09b00, #ffd24d);
  --paper: light-dark(#fffcf4, #1b2740);
  --line: light-dark(#e8e0cc, #34425f);
}

.dance-sky_call { --dance: #1f78c8 }
.dance-bow { --dance: #8b4fc7 }
.dance-wing_fan { --dance: #178a5b }
.dance-strut { --dance: #d9730d }

/* One of the cards beside the island. */
.leaf {
  display: flex;
  flex-direction: column;
  gap: 0.75rem;
  padding: 1rem;
  border-radius: 16px;
  background: var(--paper);
}

/* The masthead lies on the sea, so its controls are white. */
.masthead {
  z-index: 1;
  display: flex;
  flex-wrap: wrap;
  align-items: center;
  gap: 0.5rem 0.75rem;
  padding: 0.9rem 1.25rem 0;
  color: #fff;

  button { color: inherit; outline-color: #fff }
  button:hover { background: rgb(255 255 255 / 16%) }
  [role="tablist"] { gap: 0; padding: 3px; border: 0; border-radius: 2rem; background: rgb(3 32 52 / 45%); box-shadow: none }
  [role="tab"] { min-height: 2rem; margin: 0; padding: 0 0.9rem; border: 0; border-radius: 2rem; box-shadow: none }
  [role="tab"][aria-selected="true"] { background: #fffcf4; color: #12384c; outline-color: #12384c }
}

.shore {
  display: grid;
  grid-template-columns: 1fr 24rem;
  gap: 1.25rem;
  margin: 0;
  padding: 0.75rem 1.25rem 1rem;

  /* It only has the focus when a button that had it is gone, and Tab never stops here. */
  outline: none;
}

/* A tooltip may lie over the island, and mustn't take a click that's meant for that. */
.floating-panel:has([role="tooltip"]) { pointer-events: none }

/* Whatever has no part in a hint fades back. */
.offstage { opacity: 0.28; transition: opacity 0.4s }

@media (width < 52rem) {
  .masthead {
    gap: 0.25rem;
    padding: 0.4rem 0.75rem 0;

    [role="tab"] { padding: 0 0.6rem }
  }

  .shore { grid-template-columns: minmax(0, 1fr); align-content: start; gap: 0.25rem; padding: 0 0.75rem 1rem }
}

/* There's no room beside a shore's name, so its counts of wins and stars go underneath. */
@media (width < 46rem) {
  .masthead [role="tab"] { flex-direction: column; justify-content: center; gap: 0; line-height: 1.15 }
}

@media (width < 26rem) {
  .masthead [role="tab"] { padding: 0 0.35rem; font-size: 0.875rem }
}
