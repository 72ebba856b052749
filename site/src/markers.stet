// A button lies over each hole on the map, so that the keyboard and a screen reader can use it too.
import icons { Icon }
import ./caption
import ./finger
import ./paint/frame { Frame }
import ./paint/geometry { Point }
import ./paint/layout { Layout }
import ./play
import ./playback
import ./rules/offer
import ./save
import ./tags

// `board` is the size in pixels of the box that the frame is fitted to.
pub view Markers(frame: Frame, board: Point) {
  <div
    class="markers"
    role="presentation"
    class.busy={playback.is_playing}
    style.--aspect="{frame.size.x / frame.size.y}"
    style.--meters="{frame.size.x}"
    on.pointerdown={
      is_tap = event.touch and save.game.is_under_way()
      @touched = if is_tap { finger.hole_touched(event, frame, playback.shown) } else { none }
    }
    on.pointercancel={@touched = none}
    on.click={if @touched is some(hole) { press(hole, event) }}
  >
    for hole in 0..playback.shown.sea.holes.size {
      if offer.is_in_sight(playback.shown, hole) {
        <Marker frame={frame} board={board} hole={hole}/>
      }
    }
  </div>
}

fn scent_side(frame: Frame, hole: Int) -> tags.Side {
  layout = Layout.at_rest(frame, playback.shown)
  tags.clearest_side(layout.hole(hole), layout.others(hole), playback.shown.bear_hole() == hole)
}

fn try_offset(frame: Frame, board: Point, hole: Int) -> Point {
  layout = Layout.at_rest(frame, playback.shown)
  tags.try_offset(layout.hole(hole), layout.others(hole), frame, board)
}

// The hole that the latest tap is for, if that isn't left to the browser.
var touched: Int? = none

// A double click counts as one press. A key's press has no clicks, and no finger.
fn press(hole: Int, event: PointerEvent) {
  event.stop_propagation()
  under_finger = @touched.take()
  match event.click_count {
    0 => play.press_hole(hole)
    1 => play.press_hole(under_finger else hole)
    else => {}
  }
}

// A marker is drawn as far as the animation has got. But a press acts on the game as it really
// stands, so that's the one that its words and its cost are for.
view Marker(frame: Frame, board: Point, hole: Int) {
  live state = playback.shown.sea.holes[hole]
  live at = frame.percent(Layout.at_rest(frame, playback.shown).hole(hole))
  live offered = offer.offer(save.game, hole)

  <button
    class="plain marker"
    class.shut={not @state.is_open()}
    class.closing={@state.shuts_tonight()}
    style.left="{@at.x}%"
    style.top="{@at.y}%"
    value="{hole}"
    aria-label={@state.name}
    aria-description={caption.prospect(hole)}
    disabled={not save.game.is_under_way()}
    on.click={press(hole, event)}
    on.pointerenter={caption.enter(hole, event)}
    on.pointerleave={caption.point_at(none)}
    on.focus={caption.point_at(hole)}
    on.blur={caption.point_at(none)}
  >
    <span class="circle"></span>
    if save.game.is_under_way()
        and @offered is :travel(course)
        and course.cost <= save.game.strength {
      <span class="cost">"{course.cost}"</span>
    } else if caption.quote is some(quote) and quote.hole == hole {
      offset = try_offset(frame, board, hole)
      <span class="try" style.--east="{offset.x}" style.--south="{offset.y}">
        "{quote.cost}"<Icon name={icons.iteration_cw}/>
      </span>
    }
    if playback.shown.scent(hole) > 0 {
      <span class="scent {scent_side(frame, hole).name}">
        <Icon name={icons.paw_print}/>"{playback.shown.scent(hole)}"
      </span>
    }
    <span class="name">
      {@state.name}
      if @state.is_open() and not playback.shown.leader().knows(hole) { "?" }
      if @state.is_open() and playback.shown.sea.ground_under(hole) is some(ground) {
        <span class="fish">
          <Icon name={icons.fish_symbol}/>"{playback.shown.sea.grounds[ground].fish}"
        </span>
      }
    </span>
  </button>
}
