import widgets/dialog
import widgets/shortcuts
import ./board { Board }
import ./caption { Caption }
import ./controls { Controls }
import ./guide { Guide }
import ./orders
import ./outcome { Outcome }
import ./panel
import ./playback
import ./questions
import ./save
import ./vista { Vista }

// No question goes around the check that the game hasn't moved on while it was open.
claim never uses dialog.confirm except [questions.ask]

var keys = shortcuts.Listener()

view Page() {
  <main
    on.keydown={
      if not event.repeat and @keys.press(event, orders.commands) is some(order) {
        orders.give(order)
      }
    }
    on.pointermove={caption.follow_pointer(event)}
  >
    // A hole keeps its clicks to itself, so one that gets here is a press on something else.
    <div
      class="game"
      role="presentation"
      on.click={if event.click_count < 2 { caption.cancel_try() }}
    >
      <Board/>
      <Caption/>
      <Side/>
    </div>
    if guide.is_open { <Guide/> }
    <dialog.ConfirmDialog/>
  </main>
}

view Side() {
  <aside class="side">
    <Vista/>
    if save.game.is_under_way() or playback.is_playing {
      <panel.Day game={playback.shown}/>
      <div class="dock">
        <panel.Seals game={playback.shown}/>
        <Controls/>
      </div>
      if save.game.is_under_way() { <panel.Tonight game={save.game}/> }
    } else {
      <Outcome game={save.game}/>
    }
  </aside>
}
