// Tells a finger that taps or drags a control from one that's only scrolling the page.
import browser

// Chromium lets a finger slip this many pixels before it decides whether to scroll.
const longest_slip = 15.0

data Landing { id: Int, x: F64, y: F64 }

// The latest finger to land on a control, until it lifts or the browser takes it over to scroll.
pub type Finger { landing: Landing?, may_be_tap: Bool, pub readonly is_dragging: Bool }

pub const away = Finger { landing: none, may_be_tap: false, is_dragging: false }

pub fn landed(event: PointerEvent) -> Finger {
  landing = Landing { id: event.id, x: event.client_x, y: event.client_y }
  Finger { landing, may_be_tap: true, is_dragging: false }
}

// A finger that lands on a page that's still coasting is there to stop it. The only sign of that is
// that the browser won't let its touchstart be canceled.
pub fn Finger.start_touch(edit self, touchstart: EventHandle) {
  if browser.event_of(touchstart)?.cancelable == false { @may_be_tap = false }
}

// Returns whether this move is part of a sideways drag.
pub fn Finger.move(edit self, event: PointerEvent) -> Bool {
  landing = @landing else return false
  if event.id != landing.id { return false }
  (across, along) = ((event.client_x - landing.x).abs(), (event.client_y - landing.y).abs())
  if max(across, along) > longest_slip {
    @may_be_tap = false
    if across > along { @is_dragging = true }
  }

  @is_dragging
}

// Returns whether that was a tap.
pub fn Finger.lift(edit self, event: PointerEvent) -> Bool {
  if @landing?.id != event.id { return false }
  was_tap = @may_be_tap
  self = away
  was_tap
}
