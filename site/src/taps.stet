// Which hole a press on the map is for. A browser gives a tap to whichever button nearby it thinks
// was meant, even if the finger is on another. So the map looks for itself at where a finger comes
// down. Where two holes' parts overlap, `.circle` in markers.css decides which is on top.
import browser
import ./paint/frame { Frame }
import ./paint/geometry { point }
import ./paint/layout { Layout }
import ./play
import ./playback
import ./save

// A finger that's within this many pixels of a hole's circle has only just missed it.
const near_miss = 12.0

// The hole that the latest tap is for, if that isn't left to the browser.
var touched: Int? = none

// `event` is heard by the box that covers the frame.
pub fn pointer_down(event: PointerEvent, frame: Frame) {
  is_tap = event.touch and save.game.is_under_way()
  @touched = if is_tap { hole_touched(event, frame) } else { none }
}

pub fn pointer_canceled() { @touched = none }

// The browser has given a press to no hole.
pub fn click_ice(event: PointerEvent) {
  if @touched is some(hole) { click_hole(hole, event) }
}

// The browser has given a press to this hole. A double click counts as one press, and a key's press
// has no clicks and no finger.
pub fn click_hole(hole: Int, event: PointerEvent) {
  event.stop_propagation()
  under_finger = @touched.take()
  match event.click_count {
    0 => play.press_hole(hole)
    1 => play.press_hole(under_finger else hole)
    else => {}
  }
}

// The result is none if the browser's choice should stand.
fn hole_touched(event: PointerEvent, frame: Frame) -> Int? {
  under = try document.element_from_point(event.client_x, event.client_y)
  if under.closest(".marker") is some(marker) {
    return (try marker.get_attribute("value")).to_int()
  }

  // On bare ice the browser may choose a circle or a price. But names are wide, and mustn't draw a
  // near miss away from a hole.
  chosen = try browser.event_of(event.handle)?.target?.as<Element>()
  if chosen.closest(".circle, .cost, .try") is not none { return none }
  scale = event.width / frame.size.x
  at = frame.corner + point(event.x, event.y) / scale
  Layout.at_rest(frame, playback.shown).hole_near(at, near_miss / scale)
}
