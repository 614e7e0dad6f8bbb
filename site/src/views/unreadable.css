.unreadable {
  align-items: center;
  display: flex;
  flex-wrap: wrap;
  gap: 0.5rem 1rem;
  margin: 1rem var(--page-margin) 0;
}

p { flex: 1 1 18rem; margin: 0 }
