.finale {
  position: sticky;
  bottom: 0.5rem;
  z-index: 5;
  display: flex;
  flex-wrap: wrap;
  gap: 0.6rem 1.6rem;
  align-items: center;
  padding: 0.8rem 1.2rem;
  border: 1px solid #f3d29b66;
  border-radius: 1rem;
  background: #0d2b39f5;
  box-shadow: 0 0 1.5rem #0008;
  font-size: 0.9rem;
}

h2 {
  font: 600 1.25rem var(--font-heading);
}

p,
dl,
dd {
  margin: 0;
}

.notice {
  color: var(--gold);
}

.guesses {
  display: flex;
  flex-wrap: wrap;
  gap: 0.4rem;
  margin-top: 0.5rem;
}

.year {
  color: var(--gold);
  font: italic 4rem / 1 var(--font-heading);
  text-shadow: 0 0 1.5rem #ffc25e66;
  animation: surface 1.6s ease-out;
}

.story {
  flex: 1 1 18rem;
}

dl {
  display: flex;
  gap: 1.3rem;
}

dl div {
  display: block;
}

dt {
  color: var(--muted-foreground);
  font-size: 0.76rem;
}

dd {
  font: 600 1.4rem var(--font-heading);
}

@keyframes surface {
  from {
    opacity: 0;
    filter: blur(0.6rem);
  }
}
