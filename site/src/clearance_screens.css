.declaration { display: grid; gap: 0.375rem; justify-items: start; break-inside: avoid }
.declaration p { margin: 0 }
.signature {
  min-width: min(20rem, 100%);
  padding-top: 0.75rem;
  border-bottom: 1px solid var(--muted-foreground);
  color: var(--primary-text);
  font: italic 1.875rem/1.4 Georgia, "Times New Roman", serif;
}

@media print {
  .screen-only { display: none }
}
