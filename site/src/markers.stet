// A button lies over each hole on the map, so that the keyboard and a screen reader can use it too.
import icons { Icon }
import ./caption
import ./paint/frame { Frame }
import ./paint/geometry { Point }
import ./paint/layout { Layout }
import ./playback
import ./rules/offer
import ./rules/sight
import ./save
import ./tags
import ./taps

// `board` is the size in pixels of the box that the frame is fitted to.
pub view Markers(frame: Frame, board: Point) {
  <div
    class="markers"
    role="presentation"
    class.busy={playback.is_playing}
    style.--aspect="{frame.size.x / frame.size.y}"
    style.--meters="{frame.size.x}"
    on.pointerdown={taps.pointer_down(event, frame)}
    on.pointercancel={taps.pointer_canceled()}
    on.click={taps.click_ice(event)}
  >
    for hole in 0..playback.shown.sea.holes.size {
      if sight.is_in_sight(playback.shown, hole) {
        <Marker frame={frame} board={board} hole={hole}/>
      }
    }
  </div>
}

fn scent_side(frame: Frame, hole: Int) -> tags.Side {
  layout = Layout.at_rest(frame, playback.shown)
  tags.clearest_side(layout.hole(hole), layout.others(hole), playback.shown.bear_hole() == hole)
}

fn try_offset(frame: Frame, board: Point, hole: Int) -> Point {
  layout = Layout.at_rest(frame, playback.shown)
  tags.try_offset(layout.hole(hole), layout.others(hole), frame, board)
}

// A marker is drawn as far as the animation has got. But a press acts on the game as it really
// stands, so that's the one that its words and its cost are for.
view Marker(frame: Frame, board: Point, hole: Int) {
  live state = playback.shown.sea.holes[hole]
  live at = frame.percent(Layout.at_rest(frame, playback.shown).hole(hole))
  live offered = offer.offer(save.game, hole)

  <button
    class="plain marker"
    class.shut={not @state.is_open()}
    class.closing={@state.shuts_tonight()}
    style.left="{@at.x}%"
    style.top="{@at.y}%"
    value="{hole}"
    aria-label={@state.name}
    aria-description={caption.prospect(hole)}
    disabled={not save.game.is_under_way()}
    on.click={taps.click_hole(hole, event)}
    on.pointerenter={caption.enter(hole, event)}
    on.pointerleave={caption.point_at(none)}
    on.focus={caption.point_at(hole)}
    on.blur={caption.point_at(none)}
  >
    <span class="circle"></span>
    if save.game.is_under_way()
        and @offered is :travel(course)
        and course.cost <= save.game.strength {
      <span class="cost">"{course.cost}"</span>
    } else if caption.quote is some(quote) and quote.hole == hole {
      offset = try_offset(frame, board, hole)
      <span class="try" style.--east="{offset.x}" style.--south="{offset.y}">
        "{quote.cost}"<Icon name={icons.iteration_cw}/>
      </span>
    }
    if playback.shown.scent(hole) > 0 {
      <span class="scent {scent_side(frame, hole).name}">
        <Icon name={icons.paw_print}/>"{playback.shown.scent(hole)}"
      </span>
    }
    <span class="name">
      {@state.name}
      if @state.is_open() and not playback.shown.leader().knows(hole) { "?" }
      if @state.is_open() and playback.shown.sea.ground_under(hole) is some(ground) {
        <span class="fish">
          <Icon name={icons.fish_symbol}/>"{playback.shown.sea.grounds[ground].fish}"
        </span>
      }
    </span>
  </button>
}
