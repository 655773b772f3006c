.banner {
  --headline-size: clamp(1.875rem, 4vw, 2.75rem);
  display: flex;
  flex-wrap: wrap;
  align-items: center;
  overflow: hidden;
  border-radius: 1rem;
}
.words { --gap: 0.75rem; flex: 1 1 22rem; padding: clamp(1rem, 3vw, 1.75rem) }
.words > .row:not(:has(*)) { display: none }
.drawing { flex: 1 1 22rem; padding: 1rem clamp(1rem, 3vw, 1.75rem) }
.sum { flex: 1 0 100%; padding: 0.75rem clamp(0.5rem, 3vw, 1.75rem); background: rgb(0 0 0 / 0.22) }
.aside { font-size: 0.875rem; opacity: 0.8 }
.sign { background: var(--lamp-amber); color: #14243a }
.on-panel { background: rgb(255 255 255 / 0.16); color: #fff }
.on-panel:hover { background: rgb(255 255 255 / 0.24) }

@media (max-width: 40rem) {
  .drawing { padding-top: 0 }
}
