.band {
  stroke: #1a1026;
  stroke-opacity: 0.35;
  stroke-width: 0.6;
}

.scar {
  fill: none;
  stroke: var(--scar);
  stroke-width: 2;
  stroke-linejoin: round;
  filter: drop-shadow(0 0 1px #000);
}

svg {
  display: block;
  width: 100%;
  height: 100%;
}
