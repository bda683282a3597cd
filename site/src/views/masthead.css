header {
  display: flex;
  flex-wrap: wrap;
  gap: 0.5rem 1rem;
  align-items: center;
  justify-content: space-between;
}

h1 {
  font-size: clamp(1.6rem, 3vw, 2.1rem);
  font-weight: 500;
  line-height: 1.1;
}

h1 em {
  color: var(--gold);
}

hgroup p {
  color: var(--muted-foreground);
  font-size: 0.88rem;
}

@media (width < 44rem) {
  .row {
    flex: 1 1 100%;
    flex-wrap: nowrap;
    gap: 0;
    min-width: 0;
  }

  .row :global([role="tablist"]) {
    flex: 1;
    gap: 0.7rem;
  }

  .row :global([role="tab"]) {
    font-size: 0.78rem;
  }

  button {
    padding-inline: 0.55rem;
  }
}
