import ./finger

// The browser's slider, except that a finger can scroll the page from it. The browser moves the
// thumb as soon as it's touched, so that move is held back until it proves to be a tap or a drag.
pub view Slider(position: Int, on.slide: Int, ...input) {
  var touch = finger.away
  var held: Int? = none

  // This outlasts `touch`, since the browser may go on moving the thumb while it scrolls.
  var is_touched = false

  fn release_held() {
    if @held.take() is some(asked) { on.slide(asked) }
  }

  fn end_touch() {
    @is_touched = false
    @held = none
  }

  <input
    type="range"
    ...
    value={position}
    on.input={if @is_touched and not @touch.is_dragging { @held = value } else { on.slide(value) }}
    on.pointerdown={@touch = finger.landed(event)}
    on.pointermove={if @touch.move(event) { release_held() }}
    on.pointerup={if @touch.lift(event) { release_held() }}
    on.pointercancel={@touch = finger.away}
    on.touchstart={
      @is_touched = true
      @touch.start_touch(event.handle)
    }
    on.touchend={end_touch()}
    on.touchcancel={end_touch()}
  />
}
