@import "stet/look";

@palette { color: #12708c }

:root {
  --radius: 12px;
  --font-heading: "Iowan Old Style", "Palatino Linotype", Palatino, Georgia, serif;

  /* The island by day, and by moonlight. */
  --sea: light-dark(#1b86a3, #0e2440);
  --deep-sea: light-dark(#0f5c7d, #081428);
  --shallows: light-dark(#6fd3d2, #1f5573);
  --foam: light-dark(#f2fdfb, #7fa3bd);
  --wet-sand: light-dark(#dcc18c, #3b4058);
  --sand: light-dark(#f6e8c5, #565b74);
  --plot: light-dark(#ebd7a9, #474c65);
  --ink: light-dark(#54452a, #eef0f8);
}

.dance-sky_call { --dance: #1f78c8 }
.dance-bow { --dance: #8b4fc7 }
.dance-wing_fan { --dance: #178a5b }
.dance-strut { --dance: #d9730d }
