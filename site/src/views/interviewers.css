.cut { align-items: center; display: flex; gap: 0.75rem }
.cut .number { min-width: 2em; text-align: end }

.bar { display: flex; flex: 1; height: 1rem; min-width: 8rem }

.bar span {
  background: var(--interview) padding-box;
  border-inline-end: 2px solid transparent;
  border-radius: 3px;
}

.shorter { color: var(--interview) }
