ol { margin: 0; padding: 0; list-style: none }
li { margin: 0 }

li button {
  display: block;
  width: 100%;
  padding: 0.45rem 0.7rem;
  border-inline-start: 3px solid var(--line);
  border-radius: 0 8px 8px 0;
  font: 1.0625rem / 1.3 var(--font-heading);
  text-align: start;
  white-space: normal;
  outline-offset: -2px;
  opacity: 0.7;
  transition: opacity 0.3s, background 0.3s;

  &[aria-current="step"] { border-color: var(--love); background: var(--blush); opacity: 1 }
}

@media (width < 52rem) {
  li button { font-size: 1rem }
}
