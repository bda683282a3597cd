#bench {
  overflow: auto hidden;
  border: 1px solid var(--line);
  border-radius: 1rem;
  background: var(--panel);
}

.century {
  min-width: 58rem;
  padding: 0 var(--bench-margin) 0.5rem;
  user-select: none;
}

ul {
  position: relative;
  margin: 0;
  padding: 0;
  background: linear-gradient(to right, #ffffff07 1px, transparent 0) 0 0 / 1% 100%;
  list-style: none;
}
