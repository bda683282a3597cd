.tools {
  display: flex;
  flex-wrap: wrap;
  gap: 0.5rem 0.7rem;
}

[role="group"] {
  display: flex;
  flex: auto;
  gap: 2px;
}

button {
  flex: auto;
  touch-action: manipulation;
}
