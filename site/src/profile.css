header { display: flex; align-items: center; gap: 0.75rem }
h2 { font: 700 1.5rem / 1.1 var(--font-heading) }
h3 { margin-bottom: 0.15rem; font: 600 0.75rem var(--font-sans); letter-spacing: 0.06em; text-transform: uppercase }

.portrait {
  width: 3.5rem;
  height: 3.5rem;
  border-radius: 50%;
  background: color-mix(in oklab, var(--dance) 58%, #fff);
}

ol, ul { margin: 0; padding: 0; list-style: none }
li { display: flex; flex-wrap: wrap; align-items: center; gap: 0.3rem; min-height: 2rem; margin: 0; padding: 1px 0 }

.ordinal { flex: none; width: 1.7rem }
.who { flex: 1; padding-left: 0.2rem }
.given, .choice { display: inline-flex; align-items: center; gap: 0.3rem; padding-inline: 0.5rem; font-size: 0.8125rem }
.given { border: 1px solid transparent }
.choice[aria-pressed="true"] { border-color: var(--love); background: var(--blush); color: inherit }
.clue + .clue { margin-top: -0.6rem }
.clue { font-size: 0.8125rem }
