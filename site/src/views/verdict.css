.verdict {
  align-items: center;
  display: flex;
  flex: 1 1 20rem;
  flex-wrap: wrap;
  gap: 0.25rem 1.25rem;
}

p { font-weight: 600; margin: 0 }
p.muted { font-weight: 400 }
small { color: var(--muted-foreground) }
label { margin-inline-start: auto; color: var(--muted-foreground); font-weight: 400 }
