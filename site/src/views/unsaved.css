/* It stays in view below the top bar, since a ruling is often made far down the page. */
.unsaved {
  border-radius: 0;
  padding: 0.25rem var(--page-margin);
  position: sticky;
  top: 3.25rem;
  z-index: 2;
}

p { margin: 0; max-width: none }
