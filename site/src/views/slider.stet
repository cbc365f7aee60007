// A slider that the page can be scrolled from. The browser's own takes a new value as soon as a
// finger lands on it, so this holds that back until the touch turns out to be a tap or a drag.
import ./double_press

// A browser has decided whether to scroll by the time that a finger has gone this many pixels.
const drag_distance = 16.0

type Grip = free | undecided(landing: PointerEvent) | scrolling

pub view Slider(label: Str, reading: Str, low: Int, high: Int, setting: Int, on.set: Int) {
  var grip = Grip.free
  var held_back: Int? = none
  live knob: Int = @held_back else setting

  fn hear(wanted: Int) {
    match @grip {
      :free => on.set(wanted)
      :undecided(_) => @held_back = wanted
      :scrolling => {}
    }
  }

  // The browser may yet scroll for a touch that slants, so that waits to be lifted.
  fn follow(event: PointerEvent) {
    :undecided(landing) = @grip else return
    (across, down) = (event.client_x - landing.client_x, event.client_y - landing.client_y)
    if across.abs() > max(drag_distance, 2.0 * down.abs()) { accept() }
  }

  // The page's guard drops only a stray mousedown or click, and a finger is lifted before either.
  fn lift() {
    if double_press.is_stray { regrip(:free) } else { accept() }
  }

  fn accept() {
    if @held_back is some(wanted) { on.set(wanted) }
    regrip(:free)
  }

  fn regrip(next: Grip) {
    @grip = next
    @held_back = none
  }

  <input
    type="range"
    aria-label={label}
    aria-valuetext={reading}
    min={low}
    max={high}
    value={@knob}
    on.input={hear(value)}
    on.pointerdown={regrip(if event.touch or event.pen { :undecided(event) } else { :free })}
    on.pointermove={follow(event)}
    on.pointerup={lift()}
    on.pointercancel={regrip(:scrolling)}
    on.touchend={regrip(:free)}
    on.touchcancel={regrip(:free)}
    on.keydown={regrip(:free)}
  />
}
