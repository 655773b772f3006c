.carrier { display: block; padding: 0; overflow: hidden }
header { margin: 0; padding: 0.625rem 1rem; background: var(--muted) }
h3 { font-size: 1em }
ul { margin: 0; padding: 0; list-style: none }
li {
  display: flex;
  flex-wrap: wrap;
  gap: 0.5rem 0.75rem;
  align-items: center;
  margin: 0;
  padding: 0.75rem 1rem;
  border-top: 1px solid var(--border);
}
.what { display: grid; flex: 1 1 13rem; justify-items: start; min-width: 0 }
small :global(svg) { margin-inline-end: 0.35em }

@media (max-width: 30rem) {
  .buttons { flex: 1 0 100% }
  .buttons button { flex: 1 }
}
