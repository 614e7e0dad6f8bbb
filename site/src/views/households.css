.households {
  align-items: start;
  display: grid;
  gap: 2rem;
  grid-template-columns: 14rem minmax(0, 1fr);
  margin-inline: auto;
  max-width: 82rem;
  padding: 1.5rem 1.5rem 5rem;
  width: 100%;
}

nav {
  max-height: calc(100dvh - var(--look-bars) - 3rem);
  overflow-y: auto;
  position: sticky;
  top: calc(var(--look-bars) + 1.5rem);
}

ul { display: grid; gap: 0.25rem; list-style: none; margin: 0; padding: 3px }

li a {
  align-items: center;
  border: 1px solid transparent;
  border-radius: var(--radius);
  color: inherit;
  display: grid;
  gap: 0 0.5rem;
  grid-template-columns: minmax(0, 1fr) auto;
  padding: 0.55rem 0.75rem;
  text-decoration: none;
}

li a:hover { background: var(--secondary) }
li a[aria-current] { background: var(--card); border-color: var(--input) }
li strong { overflow-wrap: anywhere }
li small { color: var(--muted-foreground); grid-column: 1 / -1 }

/* On a narrow screen, the list is a row that scrolls sideways. */
@media (max-width: 60rem) {
  .households { gap: 1rem; grid-template-columns: minmax(0, 1fr); padding: 0.75rem 0.75rem 5rem }
  nav { max-height: none; overflow-x: auto; position: static }
  ul { display: flex }
  li a { border-color: var(--border); width: max-content }
}

@media print {
  .households { display: block }
}
