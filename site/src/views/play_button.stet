import ./double_press

// A button that changes what's playing, and brings the picture into sight. A double press counts
// once, or its second half would skip or restart the run that the first had started.
pub view PlayButton(children: view(), on.press: PointerEvent, ...button) {
  fn press(click: PointerEvent) {
    if double_press.is_repeat(click) { return }
    on.press(click)
    show_picture()
  }

  <button on.click={press(event)} ...>children()</button>
}

pub fn show_picture() { Window.scroll_into_view("scene") }
