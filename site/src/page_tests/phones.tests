// What's in sight on a phone.
import test_tabs { css, open_tab, role, wait }
import ./helpers/gestures { press }
import ./helpers/places { expect_in_sight_together, middle_of }
import ./helpers/readings { headline, is_demonstrating, strip }
import ./helpers/tabs { open_exhibit, phone, small_phone, wait_unseen }

with test_tabs

const free_play_parts = "canvas, .undo, .placard, .controls button, .scoreboard dl > div"
const shift_parts = "canvas, .undo, .timetable, .shift dl, .placard, .reserve"

test "a phone shows the map, Undo, the placard, both buttons and the figures without scrolling" {
  tab = open_exhibit(phone, device: :finger, gpu: :missing)
  expect_in_sight_together(tab, free_play_parts, 8, phone)
  expect tab.bounding_box(css("canvas")).height >= 320.0
}

test "on a phone, Start over brings the demonstration's placard back from under the map" {
  tab = open_exhibit(phone, device: :finger, gpu: :missing)
  tab.tap("Work a shift")
  tab.scroll_by(css("canvas"), 0.0, 1000.0)
  wait(1s)
  press(tab, middle_of(tab, "Start over"), device: :finger)
  expect is_demonstrating(tab)
  expect_in_sight_together(tab, free_play_parts, 8, phone)
}

test "in a narrow window, the control that has the focus isn't under the map" {
  tab = open_tab("/")
  tab.resize(390, 700)
  tab.focus("Start over")
  while not tab.is_focused("Start a rush") { tab.press("shift+tab") }
  expect not tab.bounding_box("Start a rush").overlaps(tab.bounding_box(css("canvas")))
}

test "in the narrowest window, the controls don't move when the guide's remark changes" {
  set_time_limit(2m)
  tab = open_exhibit(small_phone)
  height = tab.bounding_box(css(".placard")).height
  tab.click("Allow detours")
  wait(1s)
  expect headline(tab) == "Direct, or not at all"
  expect tab.bounding_box(css(".placard")).height == height
}

// ## The strip

// A select doesn't report that it has cut its text short, but given room it's as wide as that
// needs.
test "a phone shows the whole of the longest trunk's name" {
  tab = open_exhibit((1920, 1080), device: :finger, gpu: :missing)
  tab.type("Trunk", "Evergreen – Butterfield")
  needed = tab.bounding_box("Trunk").width
  (width, height) = each((320, 568), (390, 800))
  tab.resize(width, height)
  expect tab.bounding_box("Trunk").width >= needed
}

test "on the smallest phone, Undo can be tapped beside the longest trunk's name" {
  tab = open_exhibit(small_phone, device: :finger, gpu: :missing)
  tab.type("Trunk", "Evergreen – Butterfield")
  tab.tap("Add a wire")
  expect_in_sight_together(tab, "canvas, .strip :is(select, button, .size)", 6, small_phone)
  tab.tap("Undo")
  expect strip(tab) == "Evergreen – Butterfield: 16 wires"
}

test "in a narrow window, Undo's tip doesn't cover the button that's under it" {
  tab = open_tab("/")
  tab.resize(390, 800)
  tab.click("Add a wire")
  tab.hover("Undo")
  wait(1s)
  expect tab.texts(role(:tooltip)) == ["Undo"]
  expect not tab.bounding_box(role(:tooltip)).overlaps(tab.bounding_box("Add a wire"))
}

test "on a small phone held sideways, the button that adds a wire isn't under the console" {
  tab = open_tab("/")
  tab.resize(568, 320)
  expect not tab.bounding_box("Add a wire").overlaps(tab.bounding_box(css(".console")))
}

// ## A shift

test "a phone shows a shift's map, timetable, figures, reserve and Undo without scrolling" {
  tab = open_exhibit(phone, device: :finger, gpu: :missing)
  if each(true, false) { tab.focus("Start over") }
  tab.click("Work a shift")
  expect_in_sight_together(
    tab,
    "canvas, .strip, .timetable, .shift dl, .placard, .reserve",
    6,
    phone,
  )
  expect_in_sight_together(tab, "canvas, .undo, .timetable", 3, phone)
}

test "on a phone that's been scrolled, a shift begins with Undo and the strip in sight" {
  set_time_limit(2m)
  tab = open_exhibit(phone, device: :finger, gpu: :missing)
  for distance in [0.0, 60.0, 100.0, 130.0, 150.0, 200.0, 250.0] {
    tab.scroll_by(css("canvas"), 0.0, distance)
    expect tab.bounding_box(css("html")).y == -distance
    press(tab, middle_of(tab, "Work a shift"), device: :finger)
    expect_in_sight_together(tab, shift_parts, 6, phone)
    expect_in_sight_together(tab, "canvas, .strip", 2, phone)
    wait(1s)
    tab.reload()
    tab.scroll_by(css("canvas"), 0.0, -1000.0)
  }
}

test "on a phone, Try again begins a shift with all of its parts in sight" {
  set_time_limit(5m)
  tab = open_exhibit(phone, device: :finger)
  tab.tap("Work a shift")
  wait_unseen(tab, 91s, phone)
  for step in [-2000.0, 130.0] { tab.scroll_by(css("canvas"), 0.0, step) }
  expect tab.bounding_box(css(".undo")).overlaps(tab.bounding_box(css("canvas")))
  press(tab, middle_of(tab, "Try again"), device: :finger)
  expect_in_sight_together(tab, shift_parts, 6, phone)
}
