.vista {
  position: relative;
  flex: none;
  display: flex;
  align-items: start;
  height: clamp(8rem, 100dvh - 37rem, 21rem);
  margin: 0 -1.1rem -0.9rem;
  padding: 0.5rem 0.5rem 0 1.1rem;
}

canvas {
  position: absolute;
  inset: 0;
  width: 100%;
  height: 100%;
}

h1 {
  position: relative;
  flex: 1;
  font-size: 1.3rem;
  line-height: 2rem;
  text-shadow: 0 1px 6px #0b1a30;
}

button {
  position: relative;
  color: white;
}

@media (orientation: portrait), (max-width: 44rem) {
  .vista {
    height: 12dvh;
    min-height: 4.5rem;
    margin: 0;
    padding: 0 0.3rem 0 0.8rem;
  }

  h1 {
    font-size: 1rem;
  }
}
