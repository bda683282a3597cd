main {
  display: flex;
  flex-direction: column;
  gap: 0.75rem;
  max-width: 88rem;
  margin: 0 auto;
  /* The tools come to rest just where they float, so that scrolling never moves them. */
  padding: 1rem 1.25rem var(--dock-margin);
  background: none;
  outline: none;
}

.site {
  display: flex;
  flex-direction: column;
  gap: 0.6rem;
  margin: 0;
  padding: 0;
}

@media (width < 44rem) {
  main {
    gap: 0.4rem;
    padding: 0.6rem 0.5rem var(--dock-margin);
  }
}
