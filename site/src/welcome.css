.welcome {
  display: grid;
  gap: 1.5rem;
  align-content: center;
  max-width: 62rem;
  min-height: 90dvh;
  margin-inline: auto;
  padding: 1.25rem;
}
header { display: flex; grid-column: 1 / -1; gap: 1rem; align-items: center }
header :global(svg) { flex: none; width: 3rem; height: 3rem; color: var(--primary-text) }
header b { font-size: 1.5rem }
header p { margin: 0 }
.sign { --headline-size: 2rem; display: grid; gap: 1rem; padding: 1.5rem; border-radius: 1rem }
.sign a { justify-self: start; color: inherit }
.entry { display: grid }

@media (min-width: 48rem) {
  .welcome { grid-template-columns: 1fr 21rem }
  .entry { grid-column: 2 }
}
