.editor {
  --code-max-height: max(16rem, 100dvh - 26rem);
  --code-min-height: 16rem;
  display: grid;
  gap: 0.75rem;
  grid-template-columns: minmax(0, 1fr);
}

.reading { display: grid; gap: 0.25rem }
.reading p { margin: 0 }
