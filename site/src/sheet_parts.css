.balance { display: grid; grid-template-columns: repeat(4, 1fr); gap: 0; margin: 0; text-align: center }
.balance div { position: relative; display: flex; flex-direction: column-reverse; justify-content: flex-end }
dt { color: inherit; font-size: clamp(0.75rem, 2vw, 0.875rem); font-weight: 400; opacity: 0.85 }
dd { margin: 0; font-size: 1.75rem; font-weight: 700; font-variant-numeric: tabular-nums; line-height: 1.25 }

/* The signs between the terms. */
.balance div + div::before {
  content: "−";
  position: absolute;
  inset: 0 auto auto 0;
  font-size: 1.5rem;
  line-height: 1.45;
  opacity: 0.6;
  translate: -50%;
}
.balance div:last-child::before { content: "=" }

/* On paper or a tablet, the last column, Missing, would otherwise be out of sight. */
@media print, (48rem < width <= 64rem) {
  .sheet :global(:is(th, td)) { min-width: 0; padding-inline: 0.25rem }
  .sheet :global(b.warning) { display: block }
}

.ending { overflow-wrap: anywhere }
