.carry-in { display: grid; grid-template-columns: 1fr 1fr; gap: 0.75rem; align-items: start }
.name { display: grid; gap: 0.375rem }
.name, button { grid-column: 1 / -1; width: 100% }

@media (min-width: 40rem) {
  .carry-in { grid-template-columns: minmax(0, 1fr) 5.5rem 5.5rem auto }
  .name, button { grid-column: auto }

  /* This lines the button up with the fields, even when one has a message under it. */
  button { margin-top: 1.65rem }
}
