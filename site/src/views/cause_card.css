.cause { display: grid; gap: 1rem; scroll-margin-top: 5rem }

header { align-items: center; display: flex; gap: 0.875rem }
hgroup { display: block; flex: 1; min-width: 0 }
hgroup p { font-size: 0.75rem; margin: 0 }
h2 { font-size: 1.2rem; font-weight: 600; margin: 0 }
.size { color: var(--muted-foreground); white-space: nowrap }

.marker {
  background: var(--foreground);
  border-radius: 50%;
  color: var(--background);
  display: grid;
  flex: none;
  font-weight: 700;
  height: 2rem;
  place-items: center;
  width: 2rem;
}

.marker.closed {
  background: var(--success-soft);
  box-shadow: inset 0 0 0 2px;
  color: var(--success);
}

.fork { display: grid; gap: 1rem; grid-template-columns: repeat(2, minmax(0, 1fr)) }

.choice {
  align-items: center;
  background: color-mix(in srgb, var(--side) 7%, var(--card));
  border: 1.5px solid color-mix(in srgb, var(--side) 40%, var(--card));
  border-radius: var(--radius);
  display: grid;
  gap: 0;
  justify-content: stretch;
  padding: 0.6rem 3rem 0.6rem 0.9rem;
  position: relative;
  text-align: start;
  transition: background 150ms, border-color 150ms;
  width: 100%;
}

.choice strong { font-size: 1.15rem }

.choice :global(svg) {
  color: var(--side);
  height: 1.4rem;
  inset-inline-end: 0.9rem;
  position: absolute;
  width: 1.4rem;
}

.choice:disabled { opacity: 1 }
.choice:disabled :global(svg) { display: none }
.choice.passed-over, .choice:disabled { background: none; border-color: var(--border) }
.choice:hover:enabled { border-color: var(--side) }

.choice[aria-pressed="true"] {
  background: color-mix(in srgb, var(--side) 14%, var(--card));
  border-color: var(--side);
  box-shadow: 0 0 0 1px var(--side);
}

/* The questions hang from their answer like the stops on a line. */
ul {
  border-inline-start: 3px solid var(--side);
  list-style: none;
  margin: 0 0 0 1.1rem;
  padding: 0.5rem 0 0;
}

li {
  display: flex;
  gap: 0.75rem;
  justify-content: space-between;
  padding: 0.2rem 0.9rem 0.2rem 1rem;
  position: relative;
}

li::before {
  background: var(--side);
  border-radius: 50%;
  box-shadow: 0 0 0 2px var(--card);
  content: "";
  height: 9px;
  inset: 0.65rem auto auto -6px;
  position: absolute;
  width: 9px;
}

li :global(.entry) { align-self: start; font-weight: 600; text-align: end }
.asked { color: var(--muted-foreground) }

.dropped > :global(*) { color: var(--muted-foreground); text-decoration: line-through }
.dropped::before { background: var(--card); border: 2px solid var(--side) }

.bypass {
  border-inline-start: 3px dotted color-mix(in srgb, var(--side) 55%, var(--card));
  color: var(--muted-foreground);
  font-style: italic;
  margin: 0 0 0 1.1rem;
  padding: 0.6rem 1rem 0.3rem;
}

.unchecked-title {
  color: var(--muted-foreground);
  font-size: 0.8rem;
  font-weight: 600;
  margin: 0.75rem 0 0.25rem 1.1rem;
}

.unchecked-answers { --side: var(--input); padding-top: 0 }

.third {
  align-items: center;
  color: var(--success);
  display: flex;
  font-size: 1.1rem;
  gap: 0.4rem;
  margin: 0;
}

footer {
  align-items: center;
  border-top: 1px solid var(--border);
  display: flex;
  flex-wrap: wrap;
  gap: 0.5rem;
  padding-top: 0.75rem;
}

@media (max-width: 40rem) {
  .fork { grid-template-columns: minmax(0, 1fr) }
  .size { display: none }
}
