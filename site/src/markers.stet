// A button lies over each hole on the map, so that the keyboard and a screen reader can use it too.
import icons { Icon }
import ./paint/frame { Frame }
import ./paint/geometry { Point }
import ./play
import ./playback
import ./rules/game { Game }
import ./rules/offer
import ./tags

pub view Markers(frame: Frame) {
  <div
    class="markers"
    class.busy={playback.is_playing}
    style.--aspect="{frame.size.x / frame.size.y}"
    style.--meters="{frame.size.x}"
  >
    for hole in 0..play.shown.sea.holes.size {
      if offer.is_in_sight(play.shown, hole) { <Marker frame={frame} hole={hole}/> }
    }
  </div>
}

fn scent_side(frame: Frame, game: Game, hole: Int) -> tags.Side {
  places = game.sea.holes.map(state => frame.place(state.origin, spread: F64(game.sea.spread)))
  var others = List<Point>()
  for other, place in places {
    if other != hole and offer.is_in_sight(game, other) { others.push(place) }
  }

  tags.clearest_side(places[hole], others, game.bear_hole() == hole)
}

// A double click counts as one press.
fn press(hole: Int, event: PointerEvent) {
  event.stop_propagation()
  if event.click_count < 2 { play.press_hole(hole) }
}

// A marker is drawn as far as the animation has got. But a press acts on the game as it really
// stands, so that's the one that its words and its cost are for.
view Marker(frame: Frame, hole: Int) {
  live state = play.shown.sea.holes[hole]
  live at = frame.percent(frame.place(@state.origin, spread: F64(play.shown.sea.spread)))
  live offered = offer.offer(play.game, hole)

  <button
    class="plain marker"
    class.shut={not @state.is_open()}
    class.closing={@state.shuts_tonight()}
    style.left="{@at.x}%"
    style.top="{@at.y}%"
    aria-label={@state.name}
    aria-description={play.prospect(hole)}
    disabled={not play.game.is_under_way()}
    on.click={press(hole, event)}
    on.pointerenter={play.enter(hole, event)}
    on.pointerleave={play.point_at(none)}
    on.focus={play.point_at(hole)}
    on.blur={play.point_at(none)}
  >
    if play.game.is_under_way()
        and @offered is :travel(course)
        and course.cost <= play.game.strength {
      <span class="cost">"{course.cost}"</span>
    } else if play.quote is some(quote) and quote.hole == hole {
      <span class="try">"{quote.cost}"<Icon name={icons.iteration_cw}/></span>
    }
    if play.shown.scent(hole) > 0 {
      <span class="scent {scent_side(frame, play.shown, hole).name}">
        <Icon name={icons.paw_print}/>"{play.shown.scent(hole)}"
      </span>
    }
    <span class="name">
      {@state.name}
      if @state.is_open() and not play.shown.leader().knows(hole) { "?" }
      if @state.is_open() and play.shown.sea.ground_under(hole) is some(ground) {
        <span class="fish">
          <Icon name={icons.fish_symbol}/>"{play.shown.sea.grounds[ground].fish}"
        </span>
      }
    </span>
  </button>
}
