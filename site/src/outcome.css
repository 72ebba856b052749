.outcome,
.choices {
  display: grid;
  gap: 0.8rem;
  animation: appear 0.8s;
}

.choices {
  gap: 0.45rem;
}

h2 {
  font-size: 1.7rem;
  outline: none;
}

h3 {
  margin-bottom: -0.5rem;
}

dl {
  display: grid;
  grid-template-columns: 1fr 1fr;
  gap: 0.5rem;
  margin: 0;
}

dt {
  color: var(--muted-foreground);
  font-size: 0.8rem;
}

dd {
  margin: 0;
  color: var(--gold);
  font-size: 1.35rem;
}

button {
  min-height: 2.5rem;
}

@keyframes appear {
  from { opacity: 0 }
}

/* Under the map there's little height, so the figures and the buttons each take one row. */
@media (orientation: portrait), (max-width: 44rem) {
  .outcome {
    gap: 0.3rem;
  }

  h2 {
    font-size: 1.3rem;
  }

  p {
    line-height: 1.3;
  }

  h3 {
    margin-block: 0.2rem -0.2rem;
  }

  dl {
    display: flex;
    justify-content: space-between;
    line-height: 1.25;
  }

  dt {
    font-size: 0.72rem;
  }

  dd {
    font-size: 1.05rem;
  }

  .choices {
    display: flex;
    padding-block: 0.2rem 0.4rem;
  }

  button {
    flex: 1 1 auto;
    padding-inline: 0.4rem;
    font-size: 0.8125rem;
    line-height: 1.15;
    white-space: normal;
  }
}

/* The buttons stay in view however long the words are, unless they'd have to cover the title. */
@media (orientation: portrait) and (min-height: 40rem), (max-width: 44rem) and (min-height: 40rem) {
  .choices {
    position: sticky;
    bottom: 0;
    background: var(--background);
  }
}
