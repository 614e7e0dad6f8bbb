.cause { display: grid; gap: 1rem; scroll-margin-top: 5rem }

header { align-items: center; display: flex; gap: 0.875rem }
hgroup { display: block; flex: 1; min-width: 0 }
hgroup p { font-size: 0.75rem; margin: 0 }
h2 { font-size: 1.2rem; font-weight: 600; margin: 0 }
.size { color: var(--muted-foreground); white-space: nowrap }

.marker {
  background: var(--foreground);
  border-radius: 50%;
  color: var(--background);
  display: grid;
  flex: none;
  font-weight: 700;
  height: 2rem;
  place-items: center;
  width: 2rem;
}

.fork { display: grid; gap: 1rem; grid-template-columns: repeat(2, minmax(0, 1fr)) }

.choice {
  background: color-mix(in srgb, var(--side) 7%, var(--card));
  border: 1.5px solid color-mix(in srgb, var(--side) 40%, var(--card));
  border-radius: var(--radius);
  display: grid;
  padding: 0.6rem 0.9rem;
  text-align: start;
  width: 100%;
}

.choice strong { font-size: 1.15rem }

/* The questions hang from their answer like the stops on a line. */
ul {
  border-inline-start: 3px solid var(--side);
  list-style: none;
  margin: 0 0 0 1.1rem;
  padding: 0.5rem 0 0;
}

li {
  display: flex;
  gap: 0.75rem;
  justify-content: space-between;
  padding: 0.2rem 0.9rem 0.2rem 1rem;
  position: relative;
}

li::before {
  background: var(--side);
  border-radius: 50%;
  box-shadow: 0 0 0 2px var(--card);
  content: "";
  height: 9px;
  inset: 0.65rem auto auto -6px;
  position: absolute;
  width: 9px;
}

li :global(.entry) { align-self: start; font-weight: 600; text-align: end }
.asked { color: var(--muted-foreground) }

@media (max-width: 40rem) {
  .fork { grid-template-columns: minmax(0, 1fr) }
  .size { display: none }
}
