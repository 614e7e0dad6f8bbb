.differs { color: var(--side); font-weight: 600 }
