// The menu, the boxes and the notices lie over the picture, and close at a click. So the second
// half of a double click would land on it.
const pause_ms = 500.0

// This is on the clock that stamps events.
var pause_ends = 0.0

// For `on.pointerup`, which ends a click or a tap. `on.click` would hear a key too.
pub fn note(event: PointerEvent) {
  if event.button == 0 { @pause_ends = event.time_stamp + pause_ms }
}

// Whether a press that begins on the picture at this time is to be ignored.
pub fn is_too_soon(time_stamp: F64) -> Bool { time_stamp < @pause_ends }
