article { --gap: 0.75rem; padding: 1rem; border-inline-start: 4px solid var(--lamp-amber) }
.what { display: grid; justify-items: start; overflow-wrap: anywhere }
.summary { display: flex; gap: 0.75rem; align-items: start }
