// The caption under the map. It tells of the hole that's pointed at, or else of the latest press,
// and gives the advice under that.
import ./advice { advice }
import ./rules/offer { Quote }
import ./rules/sight
import ./save
import ./words

// What came of the latest press. It's `too_late` if another tab had saved first.
pub type News = said(Text) | too_late

var news = News.said("")

// The price of a try, if the latest press gave one. It lasts only until the next press.
pub var quote: Quote? = none

// The hole that the pointer or the focus is on.
var pointed_at: Int? = none

// Where in the window the pointer last moved to.
var pointer = (0.0, 0.0)

// The hole that the caption tells of, and that the map shows the way to.
pub live aim = if @pointed_at is some(hole) and can_aim_at(hole) {
  some(hole)
} else {
  @quote?.hole
}

fn can_aim_at(hole: Int) -> Bool {
  save.game.is_under_way()
    and save.game.sea.has_hole(hole)
    and hole != save.game.leader().at
    and sight.is_in_sight(save.game, hole)
}

// Replaces all that the caption was saying of a hole or of an earlier press.
pub fn tell(take news: News, quote: Quote? = none) {
  @pointed_at = none
  @quote = quote
  @news = news
}

pub fn cancel_try() { @quote = none }

pub fn point_at(hole: Int?) { @pointed_at = hole }

pub fn follow_pointer(event: PointerEvent) { @pointer = (event.client_x, event.client_y) }

// A hole can come up under a mouse that's at rest, as a question closes. Its words mustn't then
// hide the news that the answer was too late.
pub fn enter(hole: Int, event: PointerEvent) {
  if @news != :too_late or @pointer != (event.client_x, event.client_y) { point_at(hole) }
}

// What a press on a hole would do now.
pub fn prospect(hole: Int) -> Text {
  words.prospect(save.game, hole)
    + (if @quote?.hole == hole { " Press it again to try." } else { "" })
}

fn News.text(self) -> Text {
  match self {
    :said(text) => text
    :too_late => "The game has moved on in another tab, so that wasn't done."
  }
}

pub view Caption() {
  live tip = advice(save.game)

  // The caption may have been scrolled down to the advice.
  task show_news {
    restart on @news, @quote

    Window.scroll("caption", 0, 0)
  }

  <div id="caption" class="caption">
    <p id="news" role="status">
      if @aim is some(hole) { {prospect(hole)} } else { {@news.text()} }
    </p>
    if save.game.is_under_way() {
      <p id="advice" class.urgent={@tip.is_urgent}>{@tip.text}</p>
    }
  </div>
}
