.households {
  align-content: start;
  align-items: start;
  display: grid;
  gap: 1.25rem 2rem;
  grid-template-columns: 14rem minmax(0, 1fr);
  padding: 1.5rem var(--page-margin) 5rem;
}

.welcome { color: var(--muted-foreground); grid-column: 1 / -1; margin: 0; max-width: none }

@media (max-width: 60rem) {
  .households { gap: 1rem; grid-template-columns: minmax(0, 1fr); padding-top: 1rem }
}

@media print {
  .households { display: block }
}
