.outcome,
.choices {
  display: grid;
  gap: 0.8rem;
  animation: appear 0.8s;
}

.choices {
  gap: 0.45rem;
}

h2 {
  font-size: 1.7rem;
  outline: none;
}

h3 {
  margin-bottom: -0.5rem;
}

dl {
  display: grid;
  grid-template-columns: 1fr 1fr;
  gap: 0.5rem;
  margin: 0;
}

dt {
  color: var(--muted-foreground);
  font-size: 0.8rem;
}

dd {
  margin: 0;
  color: var(--gold);
  font-size: 1.35rem;
}

button {
  min-height: 2.5rem;
}

@keyframes appear {
  from { opacity: 0 }
}
