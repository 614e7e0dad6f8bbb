h2 { font-size: 1.05rem; margin: 0 }
ul + h2 { margin-top: 1.25rem }
p, pre { margin-block: 0.5rem }
pre { font-size: 0.85rem }
ul { display: grid; gap: 0.4rem; margin-block: 0.75rem; padding-inline-start: 1.1rem }
code { white-space: nowrap }
