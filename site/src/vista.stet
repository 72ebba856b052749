// The close-up at the top of the panel, with the game's name over its sky.
import browser
import icons { Icon }
import ./guide
import ./paint/closeup
import ./paint/pen { sharpen }
import ./playback

fn keep_painted(canvas: HTMLCanvasElement) {
  pen = canvas.get_context("2d") else return
  loop {
    now = await Window.next_frame()
    playback.with_scene(now, scene => closeup.paint(pen, sharpen(canvas), scene))
  }
}

pub view Vista() {
  <header class="vista">
    <canvas id="closeup" aria-hidden="true" on.mount={await keep_painted(element)}></canvas>
    <h1>"Holes in the Sea Ice"</h1>
    <button class="ghost icon" aria-label="How to play" on.click={guide.open()}>
      <Icon name={icons.circle_question_mark}/>
    </button>
  </header>
}
