.controls,
.bed {
  display: flex;
  flex-wrap: wrap;
  gap: 0.45rem;
}

.bed {
  flex-basis: 100%;
}

button {
  flex: 1 1 auto;
  min-height: 2.5rem;
  padding-inline: 0.6rem;
}

.primary {
  flex-grow: 4;
  font-weight: 600;
}

.unavailable {
  opacity: 0.45;
}

.bed .fatal,
.bed .fatal:hover {
  border: 2px dashed var(--alarm);
  background: #5c1626;
  color: white;
  font-weight: 600;
}

.mark {
  display: flex;
}

/* This is the strength that a button takes, and it looks like the numbers on the map. */
small {
  min-width: 1.5em;
  padding: 0.1em 0.35em;
  border-radius: 1em;
  background: #14386b;
  color: white;
  font-weight: 600;
  line-height: 1.3;
}
