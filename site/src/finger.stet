// A browser gives a tap to whichever button nearby it thinks was meant, even if the finger is on
// another. So the map looks for itself at where a finger comes down.
import browser
import ./paint/frame { Frame }
import ./paint/geometry { point }
import ./paint/layout { Layout }
import ./rules/game { Game }

// A finger that's within this many pixels of a hole's circle has only just missed it.
const near_miss = 12.0

// `event` is the finger's coming down, as the box that covers the frame hears it. The result is
// none if the browser's choice should stand.
pub fn hole_touched(event: PointerEvent, frame: Frame, game: Game) -> Int? {
  under = try document.element_from_point(event.client_x, event.client_y)
  if under.closest(".marker") is some(marker) {
    return (try marker.get_attribute("value")).to_int()
  }

  // On bare ice the browser may choose a circle or a price. But names are wide, and mustn't draw a
  // near miss away from a hole.
  chosen = try browser.event_of(event.handle)?.target?.as<Element>()
  if chosen.closest(".circle, .cost, .try") is not none { return none }
  scale = event.width / frame.size.x
  at = frame.corner + point(event.x, event.y) / scale
  Layout.at_rest(frame, game).hole_near(at, near_miss / scale)
}
