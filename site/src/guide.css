h2 {
  font-size: 2rem;
  line-height: 1.1;
  outline: none;
}

.lead {
  margin-top: 0.3rem;
  color: var(--muted-foreground);
  font: italic 1.1rem var(--font-heading);
}

ul {
  display: grid;
  gap: 0.8rem;
  margin: 1rem 0;
  padding: 0;
}

li {
  display: flex;
  gap: 0.9rem;
  --tint: #8fd0f7;
}

li:nth-child(2) { --tint: #5fd6c4 }
li:nth-child(3) { --tint: #c3b2f5 }
li:nth-child(4) { --tint: var(--gold) }
li:nth-child(5) { --tint: #ffb08a }

li :global(svg) {
  flex: none;
  width: 1.6rem;
  height: 1.6rem;
  color: var(--tint);
}

b {
  color: var(--tint);
}

footer {
  display: flex;
  flex-wrap: wrap;
  gap: 0.5rem;
}

footer .primary {
  flex: 1;
}

/* On a small screen the words are set closer, so that the buttons are in view with all of them. */
@media (max-width: 30rem), (max-height: 46rem) {
  h2 {
    font-size: 1.6rem;
  }

  .lead {
    font-size: 1rem;
  }

  ul {
    gap: 0.5rem;
    margin: 0.7rem 0;
    font-size: 0.8125rem;
    line-height: 1.3;
  }

  li {
    gap: 0.6rem;
  }
}
