h2 { font-size: 1.2rem; font-weight: 600; margin: 0 0 0.75rem }
ul { list-style: none; margin: 0; padding: 0 }

li {
  align-items: center;
  border-top: 1px solid var(--border);
  display: flex;
  flex-wrap: wrap;
  gap: 0.5rem 1.5rem;
  padding-block: 0.75rem;
}

li:last-child { padding-bottom: 0 }
li :global(.verdict) { flex-basis: 100% }

.question { display: grid; flex: 1 1 18rem }
.question small { color: var(--muted-foreground) }
