// Acts out the beats one after another. It hurries when the player gets ahead of it.
import ./paint/scene { Beat, Scene }
import ./save

var beats: List<Beat> = []

// How much of the first beat has gone by, from 0 to 1.
var part = 0.0

pub live is_playing = not @beats.is_empty()

// The pictures and the figures lag behind the game while its moves are acted out.
live beat = @beats.first() else Beat.at_rest(save.game)
pub live shown = @beat.now

pub fn with_scene(milliseconds: F64, paint: fn(Scene)) {
  time = if wants_stillness() { 1.0 } else { milliseconds / 1000.0 }
  paint(Scene { beat: @beat, part: @part, time })
}

fn wants_stillness() -> Bool { Window.matches_media("(prefers-reduced-motion: reduce)") }

pub fn add(more: [Beat]) {
  if not wants_stillness() { @beats.extend(more) }
}

pub fn stop() {
  @beats.clear()
  @part = 0.0
}

task advance {
  run while @is_playing

  var last_frame = await Window.next_frame()
  loop {
    now = await Window.next_frame()
    first = @beats.first() else return
    hurry = 1.0 + 0.25 * F64(@beats.size - 1)
    @part += hurry * (now - last_frame) / 1000.0 / first.seconds()
    last_frame = now
    if @part >= 1.0 {
      @part = 0.0
      _ = @beats.remove(0)
    }
  }
}
