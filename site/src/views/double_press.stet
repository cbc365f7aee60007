// The second half of a double click or tap can do harm in two ways.
//
// - It *strays* if the first half moved its control away, as Watch does by scrolling up to the
//   picture. It then lands on whatever has taken that place. app.stet has `drop_stray_presses`
//   guard the whole page, so a new button needs nothing for this. Only a control that acts on the
//   pointer's own events, as Slider does, has to check `is_stray`.
// - It *repeats* if it lands on the same control. That suits a toggle such as Compare, and is
//   harmless where twice is the same as once, as with Use plan. Any other button should ignore a
//   click that `is_repeat`, as PlayButton does.
import browser

// A press follows on from the last if it's within this time, and this many pixels.
const longest_pause = 500ms
const finger_spread = 40.0
const mouse_spread = 8.0

// `corner` is where the control was in the window, and `spot` is where the pointer went down.
data Press { control: Element, corner: (F64, F64), spot: (F64, F64) }

var held: Press? = none
var last: Press? = none
var released_at = Clock.monotonic()

// Whether the latest press has strayed.
pub var is_stray = false

pub fn is_repeat(click: PointerEvent) -> Bool { click.click_count > 1 }

// Stet drops a stray click, but by then a slider has been set and the focus has moved, so this
// drops the whole press. It never returns.
pub fn drop_stray_presses() {
  window.on_pointerdown(event => begin(event), capture: true)
  window.on_pointerup(event => end(event), capture: true)
  window.on_mousedown(event => drop_if_stray(event), capture: true)
  window.on_click(event => drop_if_stray(event), capture: true)
  await until false
}

fn begin(event: browser.PointerEvent) {
  @held = press_of(event)
  is_soon = Clock.monotonic() - @released_at < longest_pause
  @is_stray = is_soon and is_near(event, @last) and has_lost_control()
}

// A drag isn't the first half of a double press.
fn end(event: browser.PointerEvent) {
  @released_at = Clock.monotonic()
  if not @is_stray {
    @last = if is_near(event, @held) { @held } else { none }
  }
}

// `detail` is the browser's count of clicks in a row, which allows for someone who has chosen a
// slow double click. It's 0 for a press by the keyboard.
fn drop_if_stray(event: MouseEvent) {
  if event.detail > 1 and has_lost_control() { @is_stray = true }
  if event.detail == 0 or not @is_stray { return }
  event.prevent_default()
  event.stop_propagation()
}

fn is_near(event: browser.PointerEvent, press: Press?) -> Bool {
  (x, y) = press?.spot else return false
  spread = if event.pointer_type == "mouse" { mouse_spread } else { finger_spread }
  max((event.client_x - x).abs(), (event.client_y - y).abs()) < spread
}

// The control that was pressed last has moved or gone, and this press isn't on it.
fn has_lost_control() -> Bool {
  first = @last else return false
  corner_of(first.control) != first.corner and not first.control.contains(@held?.control)
}

fn press_of(event: MouseEvent) -> Press? {
  control = try event.target?.as<Element>()?.closest("button, input")
  Press { control, corner: corner_of(control), spot: (event.client_x, event.client_y) }
}

fn corner_of(element: Element) -> (F64, F64) {
  box = element.get_bounding_client_rect()
  (box.x, box.y)
}
