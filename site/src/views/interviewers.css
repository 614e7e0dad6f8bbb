.cut { align-items: center; display: flex; gap: 0.75rem }
.cut .number { min-width: 2em; text-align: end }

.bar { display: flex; height: 1rem; width: min(16rem, 35vw) }

.bar span {
  background: var(--interview) padding-box;
  border-inline-end: 2px solid transparent;
  border-radius: 3px;
}

.shorter { color: var(--interview) }
