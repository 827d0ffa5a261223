// A double click or tap counts once on the buttons that change what's under it.
import shading { Vec2, vec2 }
import test_tabs { BrowserTab, css, wait }
import ./helpers/gestures { patch, press }
import ./helpers/places { middle_of }
import ./helpers/readings { card, is_demonstrating, is_in_a_shift, strip }
import ./helpers/tabs { Device, desktop, open_exhibit, phone, small_phone, wait_unseen }

with test_tabs

// Scrolls the page toward putting the target's middle at `y` in the window.
fn scroll_toward(tab: BrowserTab, target: Str, y: F32) {
  tab.scroll_by(css("canvas"), 0.0, F64(middle_of(tab, target).y - y))
}

fn settings(tab: BrowserTab) -> (List<Text>, Bool) {
  (tab.texts(css(".setting, .size, button")), tab.is_checked("Allow detours"))
}

// Presses the button at `spot`, and then brings the other control there. A press that's a little
// off changes nothing just before half a second is up, and counts just after.
fn expect_counted_once(tab: BrowserTab, device: Device, button: Str, other: Str, spot: Vec2) {
  scroll_toward(tab, button, spot.y)
  before = settings(tab)
  press(tab, spot, device: device)
  after = settings(tab)
  expect after != before
  for (pause, counts) in [(490ms, false), (20ms, true)] {
    wait(pause)
    scroll_toward(tab, other, spot.y)
    press(tab, spot + vec2(8, 4), device: device)
    expect (settings(tab) != after) == counts
  }
}

test "a double click on the rush's button or the shift's counts once, and on Add or Undo twice" {
  set_time_limit(2m)
  tab = open_exhibit(desktop)
  for (button, callers) in [("Start a rush", "43"), ("End the rush", "27")] {
    tab.double_click(button)
    expect tab.value("Callers") == callers
    wait(1s)
  }

  tab.double_click("Work a shift")
  expect is_in_a_shift(tab)
  wait(5s)
  patch(tab, 0, 1)
  tab.double_click("Leave the shift")
  expect not is_in_a_shift(tab) and strip(tab) == "Juniper – Klondike: 20 wires"
  for (button, size) in [("Add a wire", 22), ("Undo", 20), ("Take out a wire", 18)] {
    tab.double_click(button)
    expect strip(tab) == "Juniper – Klondike: {size} wires"
  }
}

test "on a small phone, a double tap on Close doesn't move the slider that takes its place" {
  set_time_limit(5m)
  tab = open_exhibit(small_phone, device: :finger)
  tab.tap("Work a shift")
  wait(91s)
  scroll_toward(tab, "Close", 500)
  spot = middle_of(tab, "Close")
  press(tab, spot, device: :finger)
  wait(200ms)
  press(tab, spot, device: :finger)
  expect card(tab).is_empty() and not is_in_a_shift(tab)
  expect tab.texts(css(".setting")) == ["27 calls a second", "0 wires a link"]

  wait(1s)
  press(tab, spot, device: :finger)
  expect tab.value("Callers") == "46"
}

// The page scrolls back to its top under the finger, which is then over "Work a shift".
test "a double tap on Start over leaves the demonstration playing" {
  tab = open_exhibit(phone, device: :finger, gpu: :missing)
  tab.scroll_by(css("canvas"), 0.0, 1000.0)
  spot = middle_of(tab, "Start over")
  device = each(Device.mouse, Device.finger)
  for _ in 0..2 { press(tab, spot, device: device) }
  expect is_demonstrating(tab) and tab.bounding_box(css("html")).y == 0.0
  wait(1s)
  press(tab, spot, device: device)
  expect is_in_a_shift(tab)
}

test "a second press within half a second changes nothing, whatever is there by then" {
  set_time_limit(2m)
  device = each(Device.mouse, Device.finger)
  tab = open_exhibit(small_phone, device: :finger, gpu: :missing)
  for (button, other, x) in [
    ("Start a rush", "End the rush", 80),
    ("Start a rush", "Callers", 80),
    ("Start a rush", "Reserve for direct calls", 80),
    ("Start a rush", "Allow detours", 20),
    ("Work a shift", "Leave the shift", 280),
    ("Work a shift", "Add a wire", 280),
    ("Work a shift", "Start over", 280),
  ] {
    tab.reload()
    tab.scroll_by(css("canvas"), 0.0, -1000.0)

    // The page can't scroll far enough to bring its ends to the same place.
    y = if other == "Add a wire" { middle_of(tab, other).y } else { 535 }
    expect_counted_once(tab, device, button, other, vec2(F32(x), y))
  }
}

test "a second press on the card's buttons changes nothing either" {
  set_time_limit(5m)
  (button, x) = each(("Try again", 80), ("Close", 240))
  tab = open_exhibit(small_phone, device: :finger)
  tab.tap("Work a shift")
  wait_unseen(tab, 91s, small_phone)
  expect_counted_once(tab, :finger, button, "Reserve for direct calls", vec2(F32(x), 450))
}

test "a quick press counts if it's somewhere else, or made with a key" {
  device = each(Device.mouse, Device.finger)
  tab = open_exhibit(desktop, device: :finger, gpu: :missing)
  rush = middle_of(tab, "Start a rush")
  for _ in 0..2 { press(tab, rush, device: device) }
  tab.press_in("End the rush", "enter")
  expect tab.value("Callers") == "27"
  press(tab, vec2(rush.x, middle_of(tab, "Callers").y), device: device)
  expect tab.value("Callers") == "18"
}
