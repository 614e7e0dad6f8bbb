.household { display: grid; gap: 1.25rem; grid-template-columns: minmax(0, 1fr) }

header p, .lapsed { margin: 0 }

h1 {
  font-size: clamp(1.75rem, 4vw, 2.5rem);
  font-weight: 600;
  line-height: 1.15;
  margin: 0.15rem 0 0;
}

.finished {
  align-items: center;
  background: var(--success-soft);
  display: flex;
  flex-wrap: wrap;
  gap: 0.75rem;
}

.finished > :global(svg) { color: var(--success); height: 1.5rem; width: 1.5rem }
.finished p { flex: 1 1 12rem; font-weight: 600; margin: 0 }
