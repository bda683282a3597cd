.dock {
  display: grid;
  grid-template-columns: auto 1fr auto;
  gap: 0.6rem 1rem;
  align-items: center;
  padding: 0.6rem 1rem;
  border-color: color-mix(in srgb, var(--verdict) 45%, var(--panel));
}

.gauge {
  width: 4rem;
  fill: none;
  stroke-width: 5;
}

.track {
  stroke: var(--line);
}

.filled {
  stroke: var(--verdict);
  transition: stroke-dasharray 0.15s;
}

.goal {
  stroke: var(--foreground);
  stroke-width: 10;
}

.gauge text {
  fill: var(--foreground);
  font-size: 19px;
  font-weight: 600;
  text-anchor: middle;
}

/* This has room for its longest text, so that the buttons don't move under the pointer. */
.reading {
  align-content: center;
  min-height: 4.2rem;
  font-size: 0.88rem;
  line-height: 1.35;
}

.headline {
  color: var(--muted-foreground);
}

.headline strong {
  margin-right: 0.4rem;
  color: var(--verdict);
  font: 600 1.2rem var(--font-heading);
}

.reading p {
  margin: 0;
}

.notice {
  color: var(--gold);
}

/* Beside the buttons, the longest text takes its last line from the padding. */
@media (width >= 68rem) {
  .reading {
    margin-block: -0.3rem;
  }
}

/* All eight lanes have to clear a finger's larger buttons too. */
@media (width >= 68rem) and (pointer: coarse) {
  .dock {
    padding-block: 0.3rem;
  }
}

@media (width < 68rem) {
  .dock {
    grid-template-columns: auto 1fr;
  }
}

@media (width < 44rem) {
  .dock {
    gap: 0.3rem 0.6rem;
    padding: 0.4rem 0.6rem 0.6rem;
  }

  .gauge {
    width: 3rem;
  }

  .reading {
    min-height: 5.6rem;
    font-size: 0.78rem;
  }

  .headline strong {
    display: block;
    font-size: 1.05rem;
  }
}

/* Where the tools lie below the bench, a message that needed more lines would push them down. */
@media (height < 30rem) and (width < 26rem) {
  .reading {
    min-height: 8.6rem;
  }
}
