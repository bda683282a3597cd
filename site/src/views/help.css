.help {
  width: min(48rem, 100vw - 1.5rem);
  max-width: none;
}

h2 {
  outline: none;
  font: 500 1.7rem var(--font-heading);
}

h3 {
  margin: 0.4rem 0 0.2rem;
  color: var(--gold);
  font: 600 1.15rem var(--font-heading);
}

.lessons {
  display: grid;
  grid-template-columns: repeat(auto-fit, minmax(12rem, 1fr));
  gap: 1.2rem;
  margin-block: 1rem;
}

.lessons p {
  margin: 0;
  font-size: 0.88rem;
}

svg {
  width: 100%;
  max-height: 8rem;
  border-radius: 0.6rem;
  background: var(--background);
}
