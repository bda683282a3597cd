.lane {
  position: absolute;
  inset-inline: 0;
  margin: 0;
  transition: top 0.5s ease-in-out;
  height: var(--lane-height);
  border-top: 1px solid #ffffff0a;
}

/* A strip is a slice of shell on a glass slide. */
.strip {
  position: absolute;
  inset-block: var(--strip-inset, 0.7rem 0.3rem);
  left: var(--start);
  width: var(--length);
  border-radius: 0.35rem;
  background: linear-gradient(170deg, #ffffff1c, #ffffff08);
  box-shadow: 0 0 0 1px #ffffff26, 0 3px 8px #0005;
  transition: left 0.08s ease-out;
}

.dated .strip {
  background: none;
  box-shadow: none;
}

.tag {
  position: absolute;
  top: calc(50% + 0.2rem);
  right: calc(100% - var(--start));
  width: max-content;
  padding: 0 0.8rem;
  translate: 0 -50%;
  color: var(--muted-foreground);
  font-size: 0.76rem;
  line-height: 1.3;
  text-align: right;
  transition: inset 0.08s ease-out;
}

.tag.after {
  right: auto;
  left: calc(var(--start) + var(--length));
  text-align: left;
}

.tag b {
  margin-right: 0.2rem;
  color: var(--foreground);
  font: 600 1rem var(--font-heading);
}

.dated .title {
  color: var(--gold);
}

.overlap {
  color: var(--verdict);
}

.chosen {
  background: #ffffff09;
}

.chosen .strip {
  box-shadow: 0 0 0 1.5px var(--chosen), 0 4px 14px #0008;
}

.chosen b {
  color: var(--chosen);
}

.grip {
  position: absolute;
  inset: 0;
  border-radius: inherit;
  cursor: grab;
  touch-action: pan-y;
}

.grip:hover {
  background: #ffffff0d;
}

.grip:active {
  cursor: grabbing;
}

/* A raft's number lies between a strip and its name. */
.raft {
  position: absolute;
  inset: 0 0.5rem 0 auto;
  display: flex;
  align-items: center;
  margin: 0;
  pointer-events: none;
}

.after .raft {
  inset-inline: 0.5rem auto;
}

.strip .raft {
  display: none;
}

@media (width >= 44rem) {
  .tag:has(.raft) {
    padding-inline: 0.8rem 4.4rem;
  }

  .tag.after:has(.raft) {
    padding-inline: 4.4rem 0.8rem;
  }
}

.flag {
  display: flex;
  gap: 0.2rem;
  align-items: center;
  padding: 0 0.35rem;
  border-radius: 1rem;
  background: var(--foreground);
  color: var(--panel);
  font: 700 0.68rem / 0.85rem var(--font-sans);
}

.flag :global(svg) {
  width: 0.65rem;
  height: 0.65rem;
}

.ribbon {
  position: absolute;
  inset: 0 0 auto;
  height: 0.5rem;
}

.run {
  position: absolute;
  inset-block: 0;
  border-bottom: 2px solid var(--match);
  background: color-mix(in srgb, var(--match) 24%, transparent);
}

.tag p {
  margin: 0;
}

/* On a phone there's no room beside the chosen strip. So its tag hangs in the space between it and
   the next, and sticks to the bench's edge before it would scroll out of view. */
@media (width < 44rem) {
  .strip {
    inset-block: 0.6rem 0.65rem;
  }

  .run {
    bottom: 0.43rem;
  }

  .chosen {
    display: flex;
    align-items: end;
  }

  .chosen::before {
    content: "";
    width: var(--start);
    transition: width 0.08s ease-out;
  }

  .chosen .tag {
    position: sticky;
    inset: auto 0.3rem;
    display: flex;
    flex: none;
    gap: 0.5rem;
    align-items: baseline;
    padding: 0 0.2rem;
    translate: 0 0.5rem;
    line-height: 1;
  }

  .chosen .tag b {
    font-size: 0.85rem;
    line-height: 1rem;
  }

  /* The dock gives the same score. */
  .chosen .overlap {
    display: none;
  }

  .chosen .tag .raft {
    position: static;
    align-self: center;
  }

  /* Any other tag can scroll out of view, so the number hangs under its strip instead, and stays
     under whichever part of that is in view. It ends above the next lane's ribbon. */
  .lane:not(.chosen) .tag .raft {
    display: none;
  }

  .lane:not(.chosen) .strip .raft {
    inset: calc(100% + 0.5px) 0.2rem auto;
    display: flex;
    justify-content: end;
  }

  .flag {
    position: sticky;
    inset-inline: 0.3rem;
    line-height: 0.65rem;
  }
}
