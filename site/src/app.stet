import ./board { Board }

view Page() {
  <main class="game dark">
    <Board/>
  </main>
}
