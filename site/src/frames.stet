// The frame loop for whatever moves in real time.

// A hidden tab gets no frames, so a long gap between two counts as only this much.
const longest_frame_ms = 250.0

// Calls `advance` at each frame, with the milliseconds that have passed, until `is_over`.
pub fn run_until(is_over: fn() -> Bool, advance: fn(F64)) {
  var last_frame = await Window.next_frame()
  while not is_over() {
    frame = await Window.next_frame()
    advance(min(frame - last_frame, longest_frame_ms))
    last_frame = frame
  }
}
