.answer-form {
  align-items: center;
  display: flex;
  flex-flow: row wrap;
  gap: 0.5rem;
  max-width: none;
}

input { width: 11rem }
p { flex-basis: 100%; margin: 0 }
