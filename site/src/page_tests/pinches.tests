// Fingers can scroll the page, but not zoom it.
import test_tabs { BrowserTab, css }
import ./helpers/tabs { open_exhibit, phone }

with test_tabs

// Puts two fingers `gap` pixels apart, and spreads them to 2.75 times that. They stay down, since a
// test's zoom ends when they lift.
fn spread_fingers(tab: BrowserTab, target: Str, x: F64, y: F64, gap: F64 = 120.0) {
  tab.finger_down(target, x - gap / 2.0, y)
  tab.finger_down(target, x + gap / 2.0, y, finger: 2)
  tab.finger_move(target, x - 2.75 * gap / 2.0, y)
  tab.finger_move(target, x + 2.75 * gap / 2.0, y, finger: 2)
}

test "a pinch on the placard, the strip or the figures leaves the exhibit at its usual size" {
  (width, height) = each((1280, 800), (390, 800))
  tab = open_exhibit((width, height), device: :finger, gpu: :missing)
  whole = tab.bounding_box(css(".exhibit"))
  for part in [".placard", ".strip", ".scoreboard dl"] {
    box = tab.bounding_box(css(part))
    spread_fingers(tab, css(part), box.width / 2.0, box.height / 2.0)
    expect tab.bounding_box(css(".exhibit")) == whole
    tab.cancel_touch()
  }
}

// In the second window the page scrolls, in the third the console does, and the last has room below
// the exhibit.
test "wherever two fingers land, and even if one is already scrolling, the page keeps its size" {
  set_time_limit(2m)
  (width, height) = each((1280, 800), (390, 800), (667, 375), (390, 1600))
  tab = open_exhibit((width, height), device: :finger, gpu: :missing)
  tab.tap("Work a shift")
  page = css("html")
  for row in 0..=4 {
    for x in [112.0, F64(width) - 112.0] {
      y = 2.0 + F64(height - 4) * F64(row) / 4.0 - tab.bounding_box(page).y
      spread_fingers(tab, page, x, y, gap: 80.0)
      expect tab.bounding_box(page).width == F64(width)
      tab.cancel_touch()
    }
  }

  x = F64(width) - 200.0
  y = F64(height) * 0.8 - tab.bounding_box(page).y
  tab.finger_down(page, x, y)
  tab.finger_move(page, x, y - 30.0)
  tab.finger_down(page, x + 40.0, y - 30.0, finger: 2)
  tab.finger_move(page, x + 190.0, y - 30.0, finger: 2)
  expect tab.bounding_box(page).width == F64(width)
}

test "on a phone, one finger moves the reserve's slider and scrolls the console" {
  tab = open_exhibit(phone, device: :finger, gpu: :missing)
  placard = tab.bounding_box(css(".placard"))
  tab.finger_down(css(".placard"), 100.0, 100.0)
  tab.finger_move(css(".placard"), 100.0, -100.0)
  tab.finger_up()
  expect tab.bounding_box(css(".placard")).y < placard.y - 150.0

  slider = tab.bounding_box("Reserve for direct calls")
  tab.finger_down("Reserve for direct calls", 8.0, slider.height / 2.0)
  tab.finger_move("Reserve for direct calls", slider.width / 2.0, slider.height / 2.0)
  tab.finger_up()
  expect tab.value("Reserve for direct calls") == "4"
}
