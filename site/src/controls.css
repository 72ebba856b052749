.controls,
.bed {
  display: flex;
  flex-wrap: wrap;
  gap: 0.45rem;
}

.bed {
  flex-basis: 100%;
}

button {
  flex: 1 1 auto;
  min-height: 2.5rem;
  padding-inline: 0.6rem;
}

/* The first row is shared out whatever "Fish" says, so no button moves under a second press. */
.controls > button {
  flex: 1 1 0;
  gap: 0.3rem;
  padding-inline: 0.4rem;
}

.controls > #fish {
  flex-grow: 3;
  min-width: 0;
  padding-block: 0;
}

/* Where there isn't the width, the hole's name takes a second line. */
.words {
  flex: 1 1 0;
  max-width: max-content;
  line-height: 1.1;
  white-space: normal;
}

.place {
  white-space: nowrap;
}

/* On the narrowest phones, the icon gives its room to the name too. */
@media (max-width: 22rem) {
  #fish:has(.place) :global(svg) {
    display: none;
  }
}

.primary {
  flex-grow: 4;
  font-weight: 600;
}

.unavailable {
  opacity: 0.45;
}

.bed .fatal,
.bed .fatal:hover {
  border: 2px dashed var(--alarm);
  background: #5c1626;
  color: white;
  font-weight: 600;
}

.mark {
  display: flex;
}

/* This is the strength that a button takes, and it looks like the numbers on the map. */
small {
  min-width: 1.5em;
  padding: 0.1em 0.35em;
  border-radius: 1em;
  background: #14386b;
  color: white;
  font-weight: 600;
  line-height: 1.3;
}
