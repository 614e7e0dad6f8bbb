nav {
  display: flex;
  flex-direction: column;
  gap: 0.75rem;
  max-height: calc(100dvh - var(--look-bars) - 6rem);
  position: sticky;
  top: calc(var(--look-bars) + 1.5rem);
}

.done { color: var(--muted-foreground); font-size: 0.85rem; font-weight: 400 }
progress { width: 100% }
input { flex: none }

ul { display: grid; gap: 0.25rem; list-style: none; margin: -3px; overflow: auto; padding: 3px }

li a {
  align-items: center;
  border: 1px solid transparent;
  border-radius: var(--radius);
  color: inherit;
  display: grid;
  gap: 0 0.5rem;
  grid-template-columns: minmax(0, 1fr) auto;
  padding: 0.55rem 0.75rem;
  text-decoration: none;
}

li a:hover { background: var(--secondary) }
li a[aria-current] { background: var(--card); border-color: var(--input) }
li strong { overflow-wrap: anywhere }
li small { color: var(--muted-foreground); grid-column: 1 / -1 }

/* On a narrow screen, the list is a row that scrolls sideways. */
@media (max-width: 60rem) {
  nav { max-height: none; position: static }
  ul { display: flex }
  li a { border-color: var(--border); width: max-content }
}

@media print {
  nav { display: none }
}
