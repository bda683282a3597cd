.finale {
  display: flex;
  flex-wrap: wrap;
  gap: 0.6rem 1.6rem;
  align-items: center;
  min-height: 5.4rem;
  padding: 0.8rem 1.2rem;
  border-color: #f3d29b66;
  font-size: 0.9rem;
}

h2 {
  margin: 0 0 0.2rem;
  font: 600 1.25rem var(--font-heading);
}

p,
dl,
dd {
  margin: 0;
}

/* This has room for any answer, so that the years don't move under the pointer. */
.message {
  display: grid;
  min-height: 2lh;
}

.message::after {
  content: attr(data-opening);
  visibility: hidden;
}

.message::after,
.advice {
  grid-area: 1 / 1;
}

.notice {
  color: var(--gold);
}

.guesses {
  display: flex;
  flex-wrap: wrap;
  gap: 0.4rem;
}

.year {
  color: var(--gold);
  font: italic 4rem / 1 var(--font-heading);
  text-shadow: 0 0 1.5rem #ffc25e66;
  animation: surface 1.6s ease-out;
}

.question {
  flex: 1 1 34rem;
}

.story {
  flex: 1 1 13rem;
}

dl {
  display: flex;
  gap: 1.3rem;
}

dl div {
  display: block;
}

dt {
  color: var(--muted-foreground);
  font-size: 0.76rem;
}

dd {
  font: 600 1.4rem var(--font-heading);
}

@keyframes surface {
  from {
    opacity: 0;
    filter: blur(0.6rem);
  }
}

@media (width < 44rem) {
  .finale {
    gap: 0.6rem 0.8rem;
    padding: 0.7rem 0.8rem;
    font-size: 0.8rem;
  }

  h2 {
    font-size: 1.1rem;
  }

  .year {
    font-size: 2.6rem;
  }

  button {
    flex: auto;
  }
}
