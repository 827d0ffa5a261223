// What a visitor does. Each point is in the window's pixels, as in places.tests.
import shading { Vec2 }
import test_tabs { BrowserTab, css, role, wait }
import ../../exchanges { Exchange }
import ./places { survey }
import ./readings { strip }
import ./tabs { Device }

// Goes to a point, whatever is there. A finger has to be down already.
pub fn move_to(tab: BrowserTab, at: Vec2, device: Device = :mouse) {
  (x, y) = on_page(tab, at)
  match device {
    :mouse => tab.point_at(css("html"), x, y)
    :finger => tab.finger_move(css("html"), x, y)
  }
}

pub fn hold(tab: BrowserTab, at: Vec2, device: Device = :mouse) {
  (x, y) = on_page(tab, at)
  match device {
    :mouse => {
      tab.point_at(css("html"), x, y)
      tab.pointer_down()
    }
    :finger => tab.finger_down(css("html"), x, y)
  }
}

pub fn let_go(tab: BrowserTab, device: Device = :mouse) {
  match device {
    :mouse => tab.pointer_up()
    :finger => tab.finger_up()
  }
}

// The page may have been scrolled.
fn on_page(tab: BrowserTab, at: Vec2) -> (F64, F64) {
  (F64(at.x), F64(at.y) - tab.bounding_box(css("html")).y)
}

pub fn press(tab: BrowserTab, at: Vec2, device: Device = :mouse) {
  hold(tab, at, device: device)
  let_go(tab, device: device)
}

pub fn drag(tab: BrowserTab, from: Vec2, to: Vec2, device: Device = :mouse) {
  hold(tab, from, device: device)
  move_to(tab, to, device: device)
  let_go(tab, device: device)
}

// Presses on one exchange's dial, and pulls a cord to another's without letting go.
pub fn pull_cord(tab: BrowserTab, from: Exchange, to: Exchange) {
  canvas = survey(tab)
  hold(tab, canvas.town(from))
  move_to(tab, canvas.town(to))
}

pub fn patch(tab: BrowserTab, from: Exchange, to: Exchange) {
  pull_cord(tab, from, to)
  let_go(tab)
}

pub fn patch_from_harbor(tab: BrowserTab, towns: [Exchange]) {
  for town in towns { patch(tab, 3, town) }
}

// Gives each of these trunks all the wires that it can get.
pub fn fill_trunks(tab: BrowserTab, names: [Text]) {
  press_until_disabled(tab, "Add a wire", names)
}

pub fn empty_trunks(tab: BrowserTab, names: [Text]) {
  press_until_disabled(tab, "Take out a wire", names)
}

fn press_until_disabled(tab: BrowserTab, label: Str, trunks: [Text]) {
  // The button's tip has the same words.
  button = role(:button, label)
  for name in trunks {
    tab.type("Trunk", name)
    while tab.is_enabled(button) { tab.press_in(button, "enter") }
  }
}

// Gives what the strip then shows.
pub fn undo(tab: BrowserTab) -> Text {
  tab.click("Undo")
  strip(tab)
}

// It ends half a second into the shift, so that later waits end in the middle of a second.
pub fn start_a_shift(tab: BrowserTab) {
  tab.click("Work a shift")
  wait(500ms)
}
