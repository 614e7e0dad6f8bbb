p { margin: 0 }

.doubt {
  align-items: center;
  background: var(--warning-soft);
  display: flex;
  flex-wrap: wrap;
  gap: 0.5rem;
  padding-block: 0.75rem;
}

.doubt p { flex: 1 1 18rem }

ul { list-style: none; margin: 0.75rem 0 0; padding: 0 }

li {
  border-top: 1px solid var(--border);
  display: grid;
  gap: clamp(0.5rem, 3vw, 2.5rem);
  grid-template-columns: minmax(0, 1fr) auto minmax(0, 1fr);
  padding-block: 0.75rem;
}

li:last-child { padding-bottom: 0 }
li > div { align-content: start; display: grid; gap: 0.2rem }
li > :global(svg) { align-self: center; color: var(--muted-foreground) }
li strong, li .muted { align-content: center; min-height: 2rem; overflow-wrap: anywhere }
li :global(.partner) { max-width: 16rem; width: 100% }
.chosen { overflow: hidden; text-overflow: ellipsis }
small { color: var(--muted-foreground) }
