@import "stet/look";

@palette { color: #1f6f5c; gray: warm; buttons: ink }

/* Each call keeps its color everywhere: orange for the interview, and blue for the callback. */
:root {
  --font-heading: "Iowan Old Style", "Palatino Linotype", Charter, Georgia, serif;
  --background: light-dark(#faf8f4, #161514);
  --radius: 10px;
  --page-margin: max(clamp(0.75rem, 2vw, 1.5rem), (100% - 78rem) / 2);
  --interview: light-dark(#b84a0a, #f59a56);
  --callback: light-dark(#1d62c2, #7db3ff);
  --unchecked: light-dark(#edeae5, #302e2b);
}

.shell > header { padding-inline: var(--page-margin) }

.interview { --side: var(--interview) }
.callback { --side: var(--callback) }

.eyebrow {
  color: var(--side, var(--muted-foreground));
  font-size: 0.75rem;
  font-weight: 650;
  letter-spacing: 0.06em;
  text-transform: uppercase;
}

td.wraps { white-space: normal }

.panel {
  background: var(--card);
  border: 1px solid var(--border);
  border-radius: var(--radius);
  padding: 1.25rem;
}

@media (max-width: 40rem) {
  .panel { padding: 0.875rem }
}
