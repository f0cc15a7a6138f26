// Tells a finger that taps or drags a control from one that's only scrolling the page.
import browser

// Chromium lets a finger slip this many pixels before it decides whether to scroll.
const longest_slip = 15.0

// Which finger it is, and where in the window.
data Contact { id: Int, x: F64, y: F64 }

// The latest finger to land on a control, until it lifts or the browser takes it over to scroll.
type Finger =
  | away
  // If it lifts now, that's a tap.
  | resting(landing: Contact)
  // It has gone up or down, or it stopped a coasting page. So it's no tap, but it may yet drag.
  | scrolling(landing: Contact)
  | dragging(landing: Contact)

// Follows the finger on one control. `on.pick` hears each tap, and each move of a sideways drag,
// with how far across the control it is, from 0 at the left edge to 1 at the right. A pen or a
// mouse counts as a finger too, unless `is_touch_only` leaves those to the caller.
pub helper watcher(is_touch_only: Bool = false, on.pick: F64) {
  var finger = Finger.away
  pub live is_dragging = @finger is :dragging(_)

  // Call this from the control's `on.mount`.
  pub fn watch(control: HTMLElement) {
    control.on_pointerdown(event => {
      if is_touch_only and event.pointer_type != "touch" { return }
      @finger = :resting(contact_of(event))

      // This keeps its moves and its lift coming here, even once it's off the control. The browser
      // refuses only a pointer that isn't there to follow.
      control.set_pointer_capture(event.pointer_id) catch _ {}
    })

    control.on_pointermove(event => if @finger.move(contact_of(event)) { pick(control, event) })
    control.on_pointerup(event => if @finger.lift(contact_of(event)) { pick(control, event) })
    control.on_pointercancel(_ => @finger = :away)

    // A finger that lands on a page that's still coasting is there to stop it. The only sign of
    // that is that the browser won't let its touchstart be canceled.
    control.on_touchstart(event => if not event.cancelable { @finger.rule_out_tap() })
  }

  fn pick(control: HTMLElement, event: browser.PointerEvent) {
    box = control.get_bounding_client_rect()
    on.pick((event.client_x - box.left) / box.width)
  }
}

fn contact_of(event: browser.PointerEvent) -> Contact {
  Contact { id: event.pointer_id, x: event.client_x, y: event.client_y }
}

// Where it landed, if it's the finger that makes this contact.
fn Finger.landing_of(self, contact: Contact) -> Contact? {
  match self {
    :resting(landing) | :scrolling(landing) | :dragging(landing) if landing.id == contact.id =>
      landing
    else => none
  }
}

fn Finger.rule_out_tap(edit self) {
  if self is :resting(landing) { self = :scrolling(landing) }
}

// Returns whether this move is part of a sideways drag.
fn Finger.move(edit self, to: Contact) -> Bool {
  landing = @landing_of(to) else return false
  (across, along) = ((to.x - landing.x).abs(), (to.y - landing.y).abs())
  if max(across, along) > longest_slip {
    if across > along { self = :dragging(landing) } else { @rule_out_tap() }
  }

  self is :dragging(_)
}

// Returns whether that was a tap.
fn Finger.lift(edit self, from: Contact) -> Bool {
  if @landing_of(from) is none { return false }
  was_tap = self is :resting(_)
  self = :away
  was_tap
}
