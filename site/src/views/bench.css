#bench {
  overflow: auto hidden;
  border: 1px solid var(--line);
  border-radius: 1rem;
  background: var(--panel);
}

.century {
  position: relative;
  min-width: 41rem;
  padding-bottom: 0.4rem;
  border-inline: var(--bench-margin) solid transparent;
  user-select: none;
}

ul {
  position: relative;
  margin: 0;
  padding: 0;
  background: linear-gradient(to right, #ffffff07 1px, transparent 0) 0 0 / 1% 100%;
  list-style: none;
}

.year-mark {
  position: absolute;
  inset-block: 0;
  /* It starts below the heading and the panorama, whose height is a share of its width. */
  margin-top: calc(11% + 2.3rem);
  width: 1%;
  background: #ffffff18;
  box-shadow: 0 0 0 1px #fff6;
  pointer-events: none;
  transition: left 0.2s;
}

.year-mark.storm {
  box-shadow: 0 0 0 1px var(--scar), 0 0 1.6rem #ff5f4599;
}

@media (width >= 44rem) {
  .crowded {
    --lane-height: 3.1rem;
  }
}

/* All eight lanes have to clear the tools on a laptop. */
@media (width >= 44rem) and (height < 58rem) {
  .crowded {
    --lane-height: 2.5rem;
    --strip-inset: 0.6rem 0.1rem;
    --record-height: 3.75rem;
  }
}

/* This leaves room for a tag under the last strip. */
@media (width < 44rem) {
  .century {
    padding-bottom: 0.9rem;
  }
}

@media (prefers-reduced-motion: no-preference) {
  #bench {
    scroll-behavior: smooth;
  }
}
