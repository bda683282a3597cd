.tools {
  display: flex;
  flex-wrap: wrap;
  gap: 0.5rem 0.7rem;
}

[role="group"] {
  display: flex;
  flex: auto;
  gap: 2px;
}

button {
  flex: auto;
  touch-action: manipulation;
}

@media (width < 68rem) {
  .tools {
    grid-column: 1 / -1;
  }
}

@media (width < 44rem) {
  .tools {
    gap: 0.4rem;
  }

  button:not(.icon) {
    padding-inline: 0.5rem;
  }

  .icon {
    width: 2rem;
    min-width: 0;
  }
}
