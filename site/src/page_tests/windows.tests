// What fits and what's in sight, in windows of every size. phones.tests has more on the small ones.
import test_tabs { BoundingBox, BrowserTab, css }
import ./helpers/gestures { start_a_shift }
import ./helpers/places { expect_in_sight_together }
import ./helpers/readings { card, trunk_names }
import ./helpers/tabs { Device, desktop, open_exhibit, wait_unseen, windows }

with test_tabs

// A touch screen has larger text and controls.
test "in any window, the panels fit, and each control can be seen when it has the focus" {
  set_time_limit(5m)
  tab = open_exhibit(desktop, device: each(Device.finger, Device.mouse), gpu: :missing)
  tab.type("Trunk", "Orchard – Juniper")
  tab.click("Add a wire")
  stops = tab.count(css("button, input, select, [tabindex]"))
  for (width, height) in windows {
    tab.resize(width, height)
    expect not tab.overflows_horizontally(css("html, .strip, .key, .console"))

    window = BoundingBox { x: 0.0, y: 0.0, width: F64(width), height: F64(height) }
    tab.focus("Trunk")
    for key in ["tab", "shift+tab"] {
      for _ in 1..stops {
        tab.press(key)
        box = tab.bounding_box(css(":focus"))
        middle = BoundingBox { ..box, y: box.y + box.height / 2.0, height: 1.0 }
        expect middle.overlaps(window) and not middle.overlaps(tab.bounding_box(css("canvas")))
      }
    }
  }
}

test "from 320 pixels up, the strip has room for every trunk's name, and for its other parts" {
  set_time_limit(5m)
  tab = open_exhibit((1920, 1080), device: each(Device.finger, Device.mouse), gpu: :missing)
  needed = tab.bounding_box("Trunk").width
  for name in trunk_names(tab) {
    tab.type("Trunk", name)
    expect tab.bounding_box("Trunk").width == needed
  }

  for width in 320..=1300 by 10 {
    for height in [360, 1000] {
      tab.resize(width, height)
      expect tab.bounding_box("Trunk").width >= needed
      expect not tab.overflows_horizontally(css("html, .strip, .key"))
      parts = tab.bounding_boxes(css(".strip :is(select, .field, button, .size)"))
      expect parts.all(part => parts.count(other => other.overlaps(part)) == 1)
    }
  }
}

test "in any window, a shift begins with its panel in sight, and the keyboard reaches the reserve" {
  tab = open_exhibit(desktop, device: :finger, gpu: :missing)
  for (width, height) in windows {
    tab.resize(width, height)
    tab.press_in("Work a shift", "enter")
    expect_in_sight_together(tab, "canvas, .shift", 2, (width, height))
    expect not tab.overflows_horizontally(css("html, .console, .shift, .controls button"))

    for _ in 0..2 { tab.press("tab") }
    expect tab.is_focused("Reserve for direct calls")
    expect_in_sight_together(tab, "canvas, :focus", 2, (width, height))
    tab.press("shift+tab")
    tab.press("enter")
    expect tab.count(css(".shift")) == 0
  }
}

// A card with no star is the tallest.
test "at 1280 by 800, a shift and its card leave the figures, the goal and Start over in sight" {
  set_time_limit(2m)
  tab = open_exhibit(desktop, device: each(Device.finger, Device.mouse))
  controls = tab.bounding_box(css(".controls"))
  always_there = ".placard, .controls, .figures, .hint, footer button"
  start_a_shift(tab)
  expect tab.has_text(css(".hint"), "Turn away as few calls as you can")
  expect_in_sight_together(tab, "{always_there}, .timetable, .shift dl", 7, desktop)
  expect tab.bounding_box(css(".controls")) == controls

  wait_unseen(tab, 90500ms, desktop)
  expect card(tab)[0] == "No star yet"
  expect_in_sight_together(tab, "{always_there}, .shift-card", 6, desktop)
  expect tab.bounding_box(css(".controls")) == controls
  tab.click("Close")
  expect_in_sight_together(tab, "{always_there}, .chart", 6, desktop)
}

// Depending on the window, that scrolls the page or the console.
fn scroll_and_press(tab: BrowserTab, button: Str, distance: F64) {
  tab.focus(button)
  for step in [-2000.0, distance] { tab.scroll_by(css(".console"), 0.0, step) }
  tab.press("enter")
}

test "in any window, the last scrolling makes no difference to the strip or to starting over" {
  set_time_limit(2m)
  tab = open_exhibit(desktop, device: :finger, gpu: :missing)
  parts = css("canvas, .strip, .placard, .figures, footer")
  for (width, height) in windows {
    tab.resize(width, height)
    tab.visit("/")
    opened = tab.bounding_boxes(parts)
    var strips = List<BoundingBox>()
    for distance in [0.0, 130.0, 2000.0] {
      scroll_and_press(tab, "Work a shift", distance)
      strips.push(tab.bounding_box(css(".strip")))
      expect_in_sight_together(tab, "canvas, .shift", 2, (width, height))
      scroll_and_press(tab, "Start over", distance)
      expect tab.bounding_boxes(parts) == opened
    }

    expect strips.all(box => box == strips[0])
  }
}
