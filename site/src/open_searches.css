.card { --gap: 0.75rem; padding: 1rem }
.search { border-inline-start: 4px solid var(--lamp-red) }
h3 { font-size: 1em }
.walk { display: grid; grid-template-columns: repeat(4, 1fr); gap: 0.5rem }

@media (max-width: 40rem) {
  .walk { grid-template-columns: 1fr 1fr }
  .buttons > button { flex: 1 }
  .next { flex: 1 0 100% }
}
