.floating-panel {
  position: sticky;
  bottom: var(--dock-margin);
  z-index: 5;
  border-width: 1px;
  border-style: solid;
  border-radius: 1rem;
  background: var(--card);
  box-shadow: 0 0 1.5rem #0008;
}

/* On a phone that's held sideways, this would cover the bench. */
@media (height < 30rem) {
  .floating-panel {
    position: static;
  }
}
