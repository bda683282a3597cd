header {
  position: sticky;
  left: 0.7rem;
  display: flex;
  gap: 0.9rem;
  align-items: baseline;
  width: fit-content;
  padding: 0.6rem 0 0;
}

h2 {
  font: 600 1.15rem var(--font-heading);
}

p {
  color: var(--muted-foreground);
  font-size: 0.8rem;
}

.legend span {
  display: inline-block;
  width: 3.5rem;
  height: 0.5rem;
  margin: 0 0.4rem;
  border-radius: 1rem;
  background: linear-gradient(to right, oklch(38% 30% 300), oklch(68% 20% 200), oklch(98% 10% 100));
}

svg {
  display: block;
  width: 100%;
  height: var(--record-height, 5.75rem);
  overflow: visible;
}

.axis {
  position: relative;
  height: 1.6rem;
  border-top: 1px solid var(--line);
}

.axis span {
  position: absolute;
  padding-top: 0.35rem;
  translate: -50%;
  background: linear-gradient(currentColor 0 0) top / 1px 0.3rem no-repeat;
  color: var(--muted-foreground);
  font-size: 0.72rem;
}

.trace {
  fill: none;
  stroke: var(--chosen);
  stroke-width: 2.5;
  stroke-linecap: round;
  stroke-linejoin: round;
  filter: drop-shadow(0 0 1.5px #000);
  vector-effect: non-scaling-stroke;
}

.trace-key::before {
  content: "";
  display: inline-block;
  width: 1.2rem;
  margin-right: 0.4rem;
  border-top: 2.5px solid var(--chosen);
  vertical-align: middle;
}

.scar-key::before {
  content: "";
  display: inline-block;
  height: 0.8rem;
  margin-right: 0.4rem;
  border-left: 2.5px solid var(--scar);
  vertical-align: middle;
}

@media (width < 44rem) {
  .legend,
  .scar-key,
  .trace-key {
    display: none;
  }

  svg {
    height: 4.5rem;
  }
}
