.tools {
  display: flex;
  flex-wrap: wrap;
  gap: 0.3rem 0.7rem;
  max-width: 27rem;
}

[role="group"] {
  display: flex;
  flex: auto;
  gap: 2px;
}

button {
  flex: auto;
  touch-action: manipulation;
}

/* This keeps its width whatever it says, so that the buttons don't move under the pointer. */
.target {
  width: 8rem;
  min-width: 0;
  padding-block: 0;
  line-height: 1;
  text-align: left;
}

.target small {
  display: block;
  font-size: 0.68rem;
  line-height: 1.1;
}

@media (width < 68rem) {
  .tools {
    grid-column: 1 / -1;
    max-width: none;
  }
}

@media (width < 44rem) {
  .tools {
    gap: 0.4rem;
  }

  button:not(.icon) {
    padding-inline: 0.5rem;
  }

  .icon {
    width: 2rem;
    min-width: 0;
  }
}
