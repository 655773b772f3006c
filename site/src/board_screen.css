.board { display: grid; grid-template-columns: minmax(0, 1fr); gap: 2rem; align-items: start; margin-top: 1.75rem }
.board > .stack { --gap: 2rem }

@media (min-width: 62rem) {
  .board { grid-template-columns: minmax(0, 5fr) minmax(0, 3fr) }
}
