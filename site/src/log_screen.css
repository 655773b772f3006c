/* On a tablet the other columns give way, or the last one, When, would be out of sight. */
@media (48rem < width <= 76rem) {
  .log :global(:is(th, td)) { min-width: 0; padding-inline: 0.375rem }
  .log :global(td.wrap) { min-width: 5.5rem; overflow-wrap: anywhere }
  .with-icon { white-space: normal }
  .note { flex-wrap: wrap; row-gap: 0.25rem }
}
@media (width <= 48rem) {
  .note { overflow-wrap: anywhere }
}
