.name { max-width: 10rem; overflow: hidden; text-overflow: ellipsis; white-space: nowrap }

.lamp {
  display: inline-flex;
  gap: 0.4em;
  align-items: center;
  padding: 0.3rem 0.75rem;
  border-radius: 1rem;
  color: var(--lamp);
  font-size: 0.8125rem;
  font-weight: 700;
  text-decoration: none;
  white-space: nowrap;
}

/* The lamp has to stay in view, so the rest of the bar gives way to it on a tablet. */
@media screen and (max-width: 76rem) {
  .name { display: none }
}
@media (48rem < width <= 68rem) {
  nav :global(svg) { display: none }
}
@media (48rem < width <= 56rem) {
  .brand { display: none }
  nav :global(a) { padding-inline: 0.375rem }
}

/* Paper can't follow the count. */
@media print {
  header > .row { display: none }
}
