@import "stet/look";

@palette { color: #7cc4ee }

:root.dark {
  --background: #0b1a30;
  --foreground: #eaf2fc;
  --muted-foreground: #9db4d2;
  --gold: #ffc861;
  --alarm: #ff8f9c;
  --font-heading: "Iowan Old Style", "Palatino Linotype", Palatino, Georgia, serif;
  background: var(--background);
  color: var(--foreground);
}

h1,
h2,
p {
  margin: 0;
}

h1,
h2 {
  font-family: var(--font-heading);
  font-weight: 400;
}

h3 {
  margin-bottom: 0.3rem;
  color: var(--muted-foreground);
  font: 600 0.72rem var(--font-sans);
  letter-spacing: 0.09em;
  text-transform: uppercase;
}

button:not(.primary, .plain, .ghost) {
  border-color: #ffffff26;
  background: #1a2f4f;
}

button:not(.primary, .plain, .ghost):hover {
  background: #24406a;
}

dialog {
  width: min(34rem, 100vw - 1.5rem);
  border: 1px solid #ffffff26;
  background: #0e2140;
}

@media (max-width: 30rem) {
  dialog.guide {
    padding: 1rem;
  }
}

dialog::backdrop {
  background: transparent;
  backdrop-filter: none;
}

.game {
  display: grid;
  grid-template: "board side" 1fr "caption side" auto / 1fr 23rem;
  height: 100dvh;
}

.side {
  grid-area: side;
  display: flex;
  flex-direction: column;
  gap: 0.9rem;
  padding: 0 1.1rem 0.8rem;
  overflow-y: auto;
  border-left: 1px solid #ffffff1a;
}

/* The seals' figures and the buttons stay in view together while the rest scrolls. */
.dock {
  position: sticky;
  top: 0;
  bottom: -0.8rem;
  display: grid;
  gap: 0.9rem;
  margin-block: -0.4rem;
  padding-block: 0.4rem;
  background: var(--background);
}

/* The caption keeps its height, so that the map doesn't jump when the words change. */
.caption {
  grid-area: caption;
  display: grid;
  align-content: safe center;
  gap: 0.2rem;
  height: 4.6rem;
  padding: 0 1.25rem;
  overflow-y: auto;
  line-height: 1.35;
  text-align: center;
}

#news {
  font: 1.15rem/1.25 var(--font-heading);
}

#advice {
  color: #a9d8f7;
}

#advice.urgent {
  color: var(--alarm);
  font-weight: 600;
}

/* The guide sits over the middle of the map, and leaves the panel in view. */
@media (orientation: landscape) and (min-width: 60rem) {
  dialog {
    right: 23rem;
  }
}

/* On a tall or narrow screen, the panel's parts go above and below the map. */
@media (orientation: portrait), (max-width: 44rem) {
  .game {
    display: flex;
    flex-direction: column;
    gap: 0.25rem;
    height: auto;
  }

  .side {
    display: contents;
  }

  .side > section {
    margin-inline: 0.8rem;
  }

  .side > header,
  .day {
    order: -1;
  }

  /* Once a winter is over there's no advice, so the caption gives its room to the outcome. */
  .game:has(.outcome) .caption {
    height: auto;
  }

  /* The day's heading lies over the close-up's deep water. */
  .day {
    position: relative;
    margin-top: -2.1rem;
  }

  /* This leaves room for the rest down to the forecasts' heading, which shows that there's more. */
  .board {
    height: max(26rem, 88dvh - 19rem);
  }

  /* Where there's the width, as on a phone on its side, the buttons go beside the figures. */
  .dock {
    bottom: 0;
    order: 1;
    grid-template-columns: repeat(auto-fit, minmax(min(19rem, 100%), 1fr));
    align-items: center;
    gap: 0.3rem 1rem;
    margin: 0;
    padding-inline: 0.8rem;
    border-top: 1px solid #ffffff1a;
  }
}

/* On a short phone the map gives up some height, so that the buttons don't cover the caption. */
@media (orientation: portrait) and (min-height: 40rem), (max-width: 44rem) and (min-height: 40rem) {
  .board {
    max-height: calc(88dvh - 16.3rem);
  }
}

@media (max-width: 64rem) {
  .caption {
    height: 4.4rem;
    padding: 0 0.6rem;
    font-size: 0.78rem;
  }

  #news {
    font-size: 0.95rem;
    line-height: 1.15;
  }
}
