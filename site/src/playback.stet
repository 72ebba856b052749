// Acts out the beats one after another. It hurries when the player gets ahead of it.
import ./paint/scene { Beat }

pub var beats: List<Beat> = []

// How much of the first beat has gone by, from 0 to 1.
pub var part = 0.0

pub live is_playing = not @beats.is_empty()

pub fn wants_stillness() -> Bool { Window.matches_media("(prefers-reduced-motion: reduce)") }

pub fn add(more: [Beat]) {
  if not wants_stillness() { @beats.extend(more) }
}

pub fn stop() {
  @beats.clear()
  @part = 0.0
}

task advance {
  run while @is_playing

  var last_frame = await Window.next_frame()
  loop {
    now = await Window.next_frame()
    beat = @beats.first() else return
    hurry = 1.0 + 0.25 * F64(@beats.size - 1)
    @part += hurry * (now - last_frame) / 1000.0 / beat.seconds()
    last_frame = now
    if @part >= 1.0 {
      @part = 0.0
      _ = @beats.remove(0)
    }
  }
}
