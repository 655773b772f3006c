.balance { container-type: inline-size; display: grid; grid-template-columns: repeat(4, 1fr); gap: 0; margin: 0; text-align: center }

/* The numbers shrink until the longest, with half a sign on each side, fits a quarter of the row. */
.balance div {
  position: relative;
  display: flex;
  flex-direction: column-reverse;
  justify-content: flex-end;
  font-size: min(1.75rem, 25cqi / (var(--longest) * 0.62 + 1));
}
dt { color: inherit; font-size: clamp(0.75rem, 2vw, 0.875rem); font-weight: 400; opacity: 0.85 }
dd { margin: 0; padding-inline: 0.4em; font-size: 1em; font-weight: 700; font-variant-numeric: tabular-nums; line-height: 1.25 }

/* The signs between the terms. */
.balance div + div::before {
  content: "−";
  position: absolute;
  inset: 0 auto auto 0;
  font-size: 0.86em;
  line-height: 1.45;
  opacity: 0.6;
  translate: -50%;
}
.balance div:last-child::before { content: "=" }

/* On paper or a tablet, the last column, Missing, would otherwise be out of sight. */
@media print, (48rem < width <= 64rem) {
  .sheet :global(:is(th, td)) { min-width: 0; padding-inline: 0.25rem }
  .sheet :global(b.warning) { display: block }
}

.ending { overflow-wrap: anywhere }
