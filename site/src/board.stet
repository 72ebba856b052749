// The map: one canvas for the floes, and another over it for all that moves.
import browser
import ./caption
import ./markers { Markers }
import ./paint/floes
import ./paint/frame { Frame }
import ./paint/geometry { Point, point }
import ./paint/ice
import ./paint/map
import ./paint/pen { sharpen }
import ./playback
import ./save

var is_tall = is_window_tall()
var board_size = point(1, 1)

live frame = Frame.around(save.fjord, @is_tall)
live all_floes = floes.cut_ice(save.fjord.holes.map(hole => @frame.place(hole.origin)))

fn is_window_tall() -> Bool {
  (width, height) = Window.size()
  width < height
}

task follow_window {
  loop {
    await Window.wait_for(["resize"])
    @is_tall = is_window_tall()
  }
}

fn keep_measured(board: HTMLElement) {
  ResizeObserver(_ => @board_size = point(F64(board.client_width), F64(board.client_height)))
    .observe(board)
}

fn keep_ice_painted(canvas: HTMLCanvasElement) {
  pen = canvas.get_context("2d") else return
  var painted: (Point, Frame, F64)? = none
  loop {
    now = await Window.next_frame()
    size = sharpen(canvas)
    playback.with_scene(now, scene => {
      wanted = (size, @frame, scene.spread())
      if painted != wanted { ice.paint(pen, size, @frame, @all_floes, scene.spread()) }
      painted = wanted
    })
  }
}

fn keep_map_painted(canvas: HTMLCanvasElement) {
  pen = canvas.get_context("2d") else return
  loop {
    now = await Window.next_frame()
    playback.with_scene(now, scene => map.paint(pen, sharpen(canvas), @frame, scene, caption.aim))
  }
}

pub view Board() {
  <div class="board" on.mount={keep_measured(element)}>
    <canvas aria-hidden="true" on.mount={await keep_ice_painted(element)}></canvas>
    <canvas
      id="map"
      role="img"
      aria-label="A map of the sea ice"
      on.mount={await keep_map_painted(element)}
    ></canvas>
    <Markers frame={@frame} board={@board_size}/>
  </div>
}
