.board {
  grid-area: board;
  position: relative;
  container-type: size;
  overflow: hidden;
  background: #c4d8ee;
}

canvas {
  position: absolute;
  inset: 0;
  width: 100%;
  height: 100%;
}
