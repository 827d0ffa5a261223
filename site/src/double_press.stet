// Some buttons turn into their opposites or move the page, so a double click or tap on one has to
// count once. Stet's own guard misses a button that stays, and a finger on a slider.
import browser

const longest_gap = 500ms

// Two presses are in the same place if they're within a fingertip of each other, in pixels.
const fingertip = 24.0

data Press { x: F64, y: F64, time: MonotonicTime }

var first: Press? = none

// Whether the pointer's latest press was the second of a double one.
var is_ignoring = false

// A button on which a double press counts once. Give it `on.press` in place of `on.click`.
pub view OnceButton(children: view(), on.press: PointerEvent, ...button) {
  // The work comes first, so that it uses up none of the gap.
  fn press(click: PointerEvent) {
    on.press(click)
    remember(click)
  }

  <button on.click={press(event)} ...>children()</button>
}

// A key's click has no place, so quick keys all count.
fn remember(click: PointerEvent) {
  if click.click_count == 0 { return }
  @first = Press { x: click.client_x, y: click.client_y, time: Clock.monotonic() }
}

fn is_second(press: browser.PointerEvent) -> Bool {
  earlier = @first else return false
  Clock.monotonic() - earlier.time <= longest_gap
    and (press.client_x - earlier.x).hypot(press.client_y - earlier.y) <= fingertip
}

fn swallow(event: browser.Event) {
  if not @is_ignoring { return }
  event.stop_propagation()
  event.prevent_default()
}

// The window hears a press before any control does. A slider or a list acts on a touchstart or a
// mousedown, without waiting for the click.
task ignore_second_presses {
  window.on_pointerdown(event => {
    @is_ignoring = is_second(event)
    if @is_ignoring { event.stop_propagation() }
  }, capture: true)

  window.on_touchstart(event => swallow(event), capture: true, passive: false)
  window.on_mousedown(event => swallow(event), capture: true)
  window.on_click(event => if event.detail > 0 { swallow(event) }, capture: true)
}
