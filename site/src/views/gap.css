.gap {
  position: absolute;
  inset-block: 30% 0;
  background: repeating-linear-gradient(135deg, #f3d29b70 0 1px, transparent 1px 4px);
  pointer-events: none;
}

/* The knob is wider than its year, so that it's easy to catch. */
.knob {
  position: absolute;
  inset: -1.2rem -0.55rem 0;
  border-radius: 0.4rem;
  cursor: ew-resize;
  pointer-events: auto;
  touch-action: pan-y;
}

.knob::before {
  content: "‹ ›";
  display: block;
  border-radius: 1rem;
  background: #9db4bf;
  box-shadow: 0 1px 4px #000a;
  color: var(--panel);
  font: 700 0.85rem / 1.1rem var(--font-sans);
  text-align: center;
}

.current::before {
  background: var(--chosen);
}
