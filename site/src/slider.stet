import browser
import ./finger

// A touch lasts from touchstart to touchend. That outlasts the finger's tap or drag, since the
// browser may go on moving the thumb while it scrolls.
type Touch =
  | untouched
  | touched
  // The browser has moved the thumb here, and the move is being held back.
  | holding(position: Int)

// The browser's slider, except that a finger can scroll the page from it. The browser moves the
// thumb as soon as it's touched, so that move is held back until it proves to be a tap or a drag.
pub view Slider(position: Int, on.slide: Int, ...input) {
  var touch = Touch.untouched
  live watcher = finger.watcher(on.pick: release())

  fn ask_for(asked: Int) {
    if @touch == :untouched or @watcher.is_dragging {
      on.slide(asked)
    } else {
      @touch = :holding(asked)
    }
  }

  fn release() {
    :holding(asked) = @touch else return
    @touch = :touched
    on.slide(asked)
  }

  <input
    type="range"
    ...
    value={position}
    on.mount={@watcher.watch(element)}
    on.input={ask_for(value)}
    on.touchstart={if @touch == :untouched { @touch = :touched }}
    on.touchend={@touch = :untouched}
    on.touchcancel={@touch = :untouched}
  />
}
