// A slider that a swipe can scroll past. The browser sets its own as soon as a finger lands on it,
// so this holds that back until the finger lifts or goes sideways.
import browser
import ./shape/vector { Vector, xy }

// By the time that a finger has gone this many pixels, the browser has decided whether to scroll.
const slop = 16.0

// A finger or a pen that's on the slider. If the browser takes it to scroll, it's cancelled.
data Finger { id: Int, start: Vector, is_sliding: Bool = false, held_back: F64? = none }

fn point_of(event: PointerEvent) -> Vector { xy(event.client_x, event.client_y) }

// The browser scrolls for anything steeper than a diagonal, and this keeps well clear of that.
fn is_sideways(moved: Vector) -> Bool { moved.x.abs() > max(slop, 1.5 * moved.y.abs()) }

pub view Slider(label: Str, amount: F64, least: Int = 0, on.slide: F64) {
  var finger: Finger? = none

  // A finger that's scrolling isn't a pointer, but the browser may still set the slider for it.
  var is_under_a_finger = false

  fn note_touches(handle: EventHandle) {
    @is_under_a_finger =
      browser.event_of(handle)?.as<TouchEvent>() is some(it) and not it.target_touches.is_empty()
  }

  fn press(event: PointerEvent) {
    @finger = if event.touch or event.pen {
      Finger { id: event.id, start: point_of(event) }
    } else {
      none
    }
  }

  fn move(event: PointerEvent) {
    if @finger is some(it) and it.id == event.id and is_sideways(point_of(event) - it.start) {
      begin_sliding()
    }
  }

  fn lift(event: PointerEvent) {
    if @finger?.id != event.id { return }
    begin_sliding()
    @finger = none
  }

  fn begin_sliding() {
    if edit @finger is some(it) {
      it.is_sliding = true
      if it.held_back.take() is some(wanted) { on.slide(wanted) }
    }
  }

  fn ask_for(wanted: F64) {
    if edit @finger is some(it) {
      if it.is_sliding { on.slide(wanted) } else { it.held_back = wanted }
    } else if not @is_under_a_finger {
      on.slide(wanted)
    }
  }

  percent = (amount * 100.0).round().to_int_clamped(-100, 100)

  <label>
    {label}
    <input
      type="range"
      min={least}
      max="100"
      value={percent}
      on.input={ask_for(F64(value) / 100.0)}
      on.pointerdown={press(event)}
      on.pointermove={move(event)}
      on.pointerup={lift(event)}
      on.pointercancel={@finger = none}
      on.touchstart={note_touches(event.handle)}
      on.touchend={note_touches(event.handle)}
      on.touchcancel={note_touches(event.handle)}
    />
  </label>
}
