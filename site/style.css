@import "stet/look";

@palette { color: #7cc4ee }

.game {
  display: grid;
  height: 100dvh;
}

.game {
  grid-template-rows: 1fr auto;
}
