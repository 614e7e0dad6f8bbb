.source {
  align-items: start;
  display: grid;
  gap: 1.5rem;
  grid-template-columns: minmax(0, 1fr) 23rem;
}

@media (max-width: 60rem) {
  .source { grid-template-columns: minmax(0, 1fr) }
}
