.heading {
  display: flex;
  align-items: baseline;
  justify-content: space-between;
  color: var(--muted-foreground);
}

h2 {
  color: var(--foreground);
  font-size: 1.5rem;
}

.calendar,
.pips {
  display: flex;
  gap: 2px;
}

.calendar {
  margin-top: 0.35rem;
}

i {
  flex: 1;
  height: 0.55rem;
  border-radius: 2px;
  background: #ffffff1c;
  transition: background 0.25s;
}

.calendar i {
  height: 3px;
}

.calendar .gale {
  margin-right: 6px;
}

.past {
  background: #6f93bd;
}

.today {
  background: white;
}

.seals {
  display: grid;
  gap: 0.6rem;
}

.gauge {
  display: grid;
  grid-template-columns: auto auto 1fr;
  align-items: baseline;
  gap: 0.15rem 0.5rem;
}

.gauge b {
  color: var(--tint);
  font-size: 1.1rem;
}

.gauge small {
  color: var(--muted-foreground);
  text-align: right;
}

.pips {
  grid-column: 1 / -1;
}

.strength { --tint: #8fd0f7 }
.mother { --tint: #5fd6c4 }
.pup { --tint: var(--gold) }
.low { --tint: var(--alarm) }

.full {
  background: var(--tint);
}

.spending {
  background: #3c6f9c;
}

.pups-map,
li {
  display: flex;
  gap: 0.5rem;
}

.pups-map {
  color: var(--gold);
}

:is(.pups-map, li) :global(svg) {
  flex: none;
  margin-top: 0.2em;
}

ul {
  display: grid;
  gap: 0.2rem;
  margin: 0;
  padding: 0;
}

.forecasts {
  display: grid;
  gap: 0.5rem;
}

h4 {
  margin: 0;
  font: 600 1em/1.5 var(--font-sans);
}

.loss,
.fatal {
  color: var(--alarm);
}

.fatal {
  font-weight: 600;
}

/* On a small screen, the gauges stand side by side. */
@media (orientation: portrait), (max-width: 44rem), (max-height: 32rem) {
  h2 {
    font-size: 1.2rem;
  }

  .seals {
    display: flex;
    flex-wrap: wrap;
    gap: 0.25rem 0.7rem;
    font-size: 0.8rem;
    line-height: 1.2;
  }

  .gauge {
    flex: 1;
    grid-template: auto 1fr / auto 1fr;
    gap: 0.1rem 0.35rem;
    white-space: nowrap;
  }

  .gauge small {
    grid-area: 3 / 1 / auto / -1;
    text-align: left;
  }

  .pips {
    gap: 1px;
  }

  .pups-map {
    flex-basis: 100%;
  }
}
