.lane {
  position: absolute;
  inset-inline: 0;
  margin: 0;
  transition: top 0.5s ease-in-out;
  height: var(--lane-height);
  border-top: 1px solid #ffffff0a;
}

/* A strip is a slice of shell on a glass slide. */
.strip {
  position: absolute;
  inset-block: 0.7rem 0.3rem;
  border-radius: 0.35rem;
  background: linear-gradient(170deg, #ffffff1c, #ffffff08);
  box-shadow: 0 0 0 1px #ffffff26, 0 3px 8px #0005;
  transition: left 0.08s ease-out;
}

.dated .strip {
  background: none;
  box-shadow: none;
}

.tag {
  position: absolute;
  top: 50%;
  right: 100%;
  width: max-content;
  padding: 0 0.8rem;
  translate: 0 -50%;
  color: var(--muted-foreground);
  font-size: 0.76rem;
  line-height: 1.3;
  text-align: right;
}

.tag.after {
  right: auto;
  left: 100%;
  text-align: left;
}

.tag b {
  margin-right: 0.2rem;
  color: var(--foreground);
  font: 600 1rem var(--font-heading);
}

.dated .title {
  color: var(--gold);
}

.overlap {
  color: var(--verdict);
}

.chosen {
  background: #ffffff09;
}

.chosen .strip {
  box-shadow: 0 0 0 1.5px var(--chosen), 0 4px 14px #0008;
}

.chosen b {
  color: var(--chosen);
}

.grip {
  position: absolute;
  inset: 0;
  border-radius: inherit;
  cursor: grab;
  touch-action: pan-y;
}

.grip:hover {
  background: #ffffff0d;
}

.grip:active {
  cursor: grabbing;
}

.ribbon {
  height: 0.5rem;
}

.run {
  position: absolute;
  inset-block: 0;
  border-bottom: 2px solid var(--match);
  background: color-mix(in srgb, var(--match) 24%, transparent);
}

.tag p {
  margin: 0;
}
