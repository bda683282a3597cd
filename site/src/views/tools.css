.tools {
  display: flex;
  flex-wrap: wrap;
  gap: 0.3rem 0.7rem;
  max-width: 27rem;
}

[role="group"] {
  display: flex;
  flex: auto;
  gap: 2px;
}

button {
  flex: auto;
  touch-action: manipulation;
}

/* These keep their widths whatever they say, so that the buttons don't move under the pointer. */
.primary {
  width: 6.5rem;
}

.target {
  width: 8rem;
  min-width: 0;
  padding-block: 0;
  line-height: 1;
  text-align: left;
}

.target small {
  display: block;
  font-size: 0.68rem;
  line-height: 1.1;
}

/* A finger's buttons are larger, and a third row of them would cover a lane. */
@media (width >= 68rem) and (pointer: coarse) {
  .tools {
    max-width: 34rem;
  }
}

@media (width < 68rem) {
  .tools {
    grid-column: 1 / -1;
    column-gap: 0.4rem;
    max-width: none;
  }

  button:not(.icon) {
    padding-inline: 0.5rem;
  }
}

@media (width < 44rem) {
  .tools {
    gap: 0.4rem;
  }

  button:not(.icon) {
    gap: 0.2rem;
    padding-inline: 0.35rem;
    font-size: 0.85rem;
  }

  .primary,
  .target {
    width: 6.1rem;
  }

  .icon {
    width: 2rem;
    min-width: 0;
  }
}

/* A third row of tools would cover the chosen strip. */
@media (width < 24rem) {
  .tools {
    column-gap: 0.3rem;
  }

  .icon {
    width: 1.8rem;
  }

  button:not(.icon) {
    padding-inline: 0.25rem;
    font-size: 0.78rem;
  }

  button:not(.icon) :global(svg) {
    display: none;
  }

  .primary,
  .target {
    width: 5.3rem;
  }
}
