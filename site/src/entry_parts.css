.entries { display: grid; gap: 0.875rem; padding: 0; list-style: none }
li { display: flex; gap: 0.75rem; margin: 0; overflow-wrap: anywhere }
p { margin: 0 }

.action {
  --tone: var(--muted-foreground);
  display: inline-grid;
  flex: none;
  place-items: center;
  width: 1.75rem;
  height: 1.75rem;
  border-radius: 50%;
  background: color-mix(in srgb, var(--tone) 14%, transparent);
  color: var(--tone);
}
.confirmed, .signed { --tone: light-dark(#11633a, #86efac) }
.fixed { --tone: light-dark(#8a5a00, var(--lamp-amber)) }
.still_inside, .sent_back, .opened, .turned_up, .withdrew, .restarted, .unsaved { --tone: light-dark(#b42318, var(--lamp-red)) }
