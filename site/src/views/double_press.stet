// A press can move its own control away, as Watch does by scrolling up to the picture. The rest of
// a double click or tap then strays onto whatever has taken its place. Stet drops a stray click,
// but by then a slider has been set and the focus has moved, so this drops the whole press.
import browser

// A press follows on from the last if it's within this time, and this many pixels.
const longest_pause = 500ms
const finger_spread = 40.0
const mouse_spread = 8.0

// A control, and where its corner was in the window as it was pressed.
data Control { element: Element, corner: (F64, F64) }

// When and where a press ended.
data Release { control: Control, time: MonotonicTime, x: F64, y: F64 }

var held: Control? = none
var last: Release? = none

// Whether the latest press has strayed.
pub var is_stray = false

task drop_stray_presses {
  window.on_pointerdown(event => begin(event), capture: true)
  window.on_pointerup(event => end(event), capture: true)
  window.on_mousedown(event => drop_if_stray(event), capture: true)
  window.on_click(event => drop_if_stray(event), capture: true)
  await until false
}

fn begin(event: browser.PointerEvent) {
  @held = control_under(event)
  @is_stray = follows_on(event) and has_lost_control()
}

fn end(event: browser.PointerEvent) {
  meant = if @is_stray { @last?.control } else { @held }
  @last = meant.map(control => Release {
    control,
    time: Clock.monotonic(),
    x: event.client_x,
    y: event.client_y,
  })
}

// `detail` is the browser's count of clicks in a row, which allows for someone who has chosen a
// slow double click. It's 0 for a press by the keyboard.
fn drop_if_stray(event: MouseEvent) {
  if event.detail > 1 and has_lost_control() { @is_stray = true }
  if event.detail == 0 or not @is_stray { return }
  event.prevent_default()
  event.stop_propagation()
}

fn follows_on(event: browser.PointerEvent) -> Bool {
  before = @last else return false
  spread = if event.pointer_type == "mouse" { mouse_spread } else { finger_spread }
  Clock.monotonic() - before.time < longest_pause
    and max((event.client_x - before.x).abs(), (event.client_y - before.y).abs()) < spread
}

// The control that was pressed last has moved or gone, and this press isn't on it.
fn has_lost_control() -> Bool {
  meant = @last?.control else return false
  corner_of(meant.element) != meant.corner and not meant.element.contains(@held?.element)
}

fn control_under(event: Event) -> Control? {
  element = try event.target?.as<Element>()?.closest("button, input")
  Control { element, corner: corner_of(element) }
}

fn corner_of(element: Element) -> (F64, F64) {
  box = element.get_bounding_client_rect()
  (box.x, box.y)
}
