nav { display: flex; flex-wrap: wrap; align-items: center; justify-content: center; gap: 0.25rem 0.75rem }

.settled { font-size: 0.8em }
.stepper { display: flex; align-items: center; font-weight: 600; font-variant-numeric: tabular-nums }

@media (width < 52rem) {
  nav { order: 1; width: 100% }
}
