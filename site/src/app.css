main {
  display: flex;
  flex-direction: column;
  gap: 0.75rem;
  max-width: 88rem;
  margin: 0 auto;
  padding: 1rem 1.25rem;
  background: none;
  outline: none;
}

header {
  display: flex;
  flex-wrap: wrap;
  gap: 0.5rem 1rem;
  align-items: center;
  justify-content: space-between;
}

h1 {
  font-size: clamp(1.6rem, 3vw, 2.1rem);
  font-weight: 500;
  line-height: 1.1;
}

h1 em {
  color: var(--gold);
}

hgroup p {
  color: var(--muted-foreground);
  font-size: 0.88rem;
}

.site {
  display: flex;
  flex-direction: column;
  gap: 0.6rem;
  margin: 0;
  padding: 0;
}
