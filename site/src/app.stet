import ./board { Board }
import ./play
import ./words

view Page() {
  <main class="game dark">
    <Board/>
    <Caption/>
  </main>
}

view Caption() {
  <div class="caption">
    <p id="news" role="status">
      if play.aim is some(hole) { {words.prospect(play.game, hole)} } else { {play.news} }
    </p>
  </div>
}
