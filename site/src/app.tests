import shading { Vec2, vec2 }
import test_tabs { BoundingBox, BrowserTab, becomes_true, css, open_tab, role, wait }
import ./exchanges { Exchange }
import ./page_tests/helpers/gestures {
  drag, patch, patch_from_harbor, press, pull_cord, start_a_shift,
}
import ./page_tests/helpers/places { expect_in_sight_together, middle_of, on_name, survey }
import ./page_tests/helpers/readings {
  card, has_started_over, headline, is_demonstrating, is_in_a_shift, notices, running_figure, stock,
  strip, trunk_names,
}
import ./page_tests/helpers/tabs {
  Device, desktop, open_exhibit, phone, small_phone, wait_unseen, windows,
}

with test_tabs

test "the jack field counts a trunk's wires, and adds and takes them out" {
  tab = open_tab("/")
  expect tab.is_visible("0 wires") and tab.is_disabled("Take out a wire")
  for _ in 0..24 { tab.click("Add a wire") }
  expect tab.is_disabled("Add a wire")
  tab.click("Take out a wire")
  tab.type("Reserve for direct calls", "2")
  expect tab.texts(css(".key li")) == ["0 direct", "0 on detours", "2 in reserve", "21 idle"]
  expect tab.count(css(".lamps .reserved")) == 2 and tab.count(css(".lamps .absent")) == 1
}

test "the jack field lights a lamp for each call on the trunk that's chosen" {
  tab = open_tab("/")
  tab.type("Trunk", "Orchard – Juniper")
  lines = World(1).experiment.shown().network
  holders = lines.trunks[exchanges.link_between(5, 1)].holders.filter_map(holder => holder)
  direct = holders.count(id => lines.calls[id].route is :direct(_))
  expect 0 < direct < holders.size and tab.is_visible("16 wires")
  expect tab.texts(css(".key li"))[..2] == ["{direct} direct", "{holders.size - direct} on detours"]
  expect tab.count(css(".lamps .direct")) == direct
}

test "it fits a phone, where a second finger doesn't disturb a cord" {
  set_time_limit(720s)
  tab = open_exhibit(phone)
  expect not tab.overflows_horizontally(css("html"))
  expect tab.bounding_boxes(css(".nameplate"))
    .all(plate => plate.x >= 0.0 and plate.x + plate.width <= 390.0)

  canvas = survey(tab)
  (from, to, other) = (canvas.town(0).to_f64(), canvas.town(3).to_f64(), canvas.town(6).to_f64())
  tab.finger_down(css("canvas"), from.x, from.y)
  tab.finger_down(css("canvas"), other.x, other.y, finger: 2)
  tab.finger_up(finger: 2)
  tab.finger_move(css("canvas"), to.x, to.y)
  tab.finger_up()
  expect tab.is_visible("20 wires") and tab.value("Trunk") == "{exchanges.link_between(0, 3)}"
}

test "on a small phone held sideways, the button that adds a wire isn't under the console" {
  tab = open_tab("/")
  tab.resize(568, 320)
  expect not tab.bounding_box("Add a wire").overlaps(tab.bounding_box(css(".console")))
}

test "in a narrow window, the control that has the focus isn't under the map" {
  tab = open_tab("/")
  tab.resize(390, 700)
  tab.focus("Start over")
  while not tab.is_focused("Start a rush") { tab.press("shift+tab") }
  expect not tab.bounding_box("Start a rush").overlaps(tab.bounding_box(css("canvas")))
}

// A touch screen has larger text and controls.
test "in any window, the panels fit, and each control can be seen when it has the focus" {
  set_time_limit(720s)
  tab = open_exhibit(desktop, device: each(Device.finger, Device.mouse), gpu: :missing)
  tab.type("Trunk", "Orchard – Juniper")
  tab.click("Add a wire")
  stops = tab.count(css("button, input, select, [tabindex]"))
  for (width, height) in windows {
    tab.resize(width, height)
    expect not tab.overflows_horizontally(css("html, .jacks, .key, .console"))

    window = BoundingBox { x: 0.0, y: 0.0, width: F64(width), height: F64(height) }
    tab.focus("Trunk")
    for key in ["tab", "shift+tab"] {
      for _ in 1..stops {
        tab.press(key)
        box = tab.bounding_box(css(":focus"))
        middle = BoundingBox { ..box, y: box.y + box.height / 2.0, height: 1.0 }
        expect middle.overlaps(window) and not middle.overlaps(tab.bounding_box(css("canvas")))
      }
    }
  }
}

// A select doesn't report that it has cut its text short, but given room it's as wide as that
// needs.
test "a phone shows the whole of the longest trunk's name" {
  tab = open_exhibit((1920, 1080), device: :finger, gpu: :missing)
  tab.type("Trunk", "Evergreen – Butterfield")
  needed = tab.bounding_box("Trunk").width
  (width, height) = each((320, 568), (390, 800))
  tab.resize(width, height)
  expect tab.bounding_box("Trunk").width >= needed
}

test "from 320 pixels up, the jack field has room for every trunk's name, and for its other parts" {
  set_time_limit(720s)
  tab = open_exhibit((1920, 1080), device: each(Device.finger, Device.mouse), gpu: :missing)
  needed = tab.bounding_box("Trunk").width
  for name in trunk_names(tab) {
    tab.type("Trunk", name)
    expect tab.bounding_box("Trunk").width == needed
  }

  for width in 320..=1300 by 10 {
    for height in [360, 1000] {
      tab.resize(width, height)
      expect tab.bounding_box("Trunk").width >= needed
      expect not tab.overflows_horizontally(css("html, .jacks, .key"))
      parts = tab.bounding_boxes(css(".jacks :is(select, .field, button, .size)"))
      expect parts.all(part => parts.count(other => other.overlaps(part)) == 1)
    }
  }
}

test "in the narrowest window, the controls don't move when the guide's remark changes" {
  set_time_limit(720s)
  tab = open_exhibit(small_phone)
  height = tab.bounding_box(css(".placard")).height
  tab.click("Allow detours")
  wait(1s)
  expect headline(tab) == "Direct, or not at all"
  expect tab.bounding_box(css(".placard")).height == height
}

test "a phone shows the map, Undo, the placard, both buttons and the figures without scrolling" {
  tab = open_exhibit(phone, device: :finger, gpu: :missing)
  expect_in_sight_together(tab, free_play_parts, 8, phone)
  expect tab.bounding_box(css("canvas")).height >= 320.0
}

// The seconds at which a part of the timetable begins and ends, going by where it's drawn.
fn seconds_spanned(tab: BrowserTab, part: Str) -> (F64, F64) {
  (whole, box) = (tab.bounding_box(css(".timetable")), tab.bounding_box(css(".timetable {part}")))
  from = (box.x - whole.x) / whole.width * 90.0
  (from.round(), (from + box.width / whole.width * 90.0).round())
}

test "a shift locks the callers, the rush and the news, until it's left" {
  set_time_limit(720s)
  tab = open_exhibit(phone)
  locked = ["Callers", "Start a rush", "Spread some news in Mayfair"]
  tab.type("Callers", "60")
  tab.click("Allow detours")
  tab.click("Work a shift")
  expect locked.all(name => tab.is_disabled(name)) and not tab.has_text(css(".hint"), "news")
  expect tab.texts(css(".setting, .size")) == ["16 wires", "27 calls a second", "0 wires a link"]
  expect tab.is_checked("Allow detours") and running_figure(tab, "Seconds left") == "90"

  tab.type("Reserve for direct calls", "2")
  wait(1s)
  tab.click("Leave the shift")
  expect locked.all(name => tab.is_enabled(name)) and tab.count(css(".shift")) == 0
  expect tab.texts(css(".setting, .size")) == ["16 wires", "27 calls a second", "2 wires a link"]
}

test "a shift's timetable shows the whole evening and marks the present, even while the map is held" {
  set_time_limit(720s)
  tab = open_exhibit(phone)
  start_a_shift(tab)
  expect tab.texts(css(".timetable p")) == [
    "27 calls a second from second 0 to 45",
    "43 calls a second from second 45 to 90",
    "Harbor has news from second 15 to 60",
  ]

  expect [".calm", ".rush", ".news"].map(part => seconds_spanned(tab, part))
    == [(0.0, 45.0), (45.0, 90.0), (15.0, 60.0)]
  pull_cord(tab, 3, 4)
  wait(7s)
  expect running_figure(tab, "Seconds left") == "83" and seconds_spanned(tab, ".now") == (7.0, 7.0)
}

test "a phone shows a shift's map, timetable, figures, reserve and Undo without scrolling" {
  tab = open_exhibit(phone, device: :finger, gpu: :missing)
  if each(true, false) { tab.focus("Start over") }
  tab.click("Work a shift")
  expect_in_sight_together(
    tab,
    "canvas, .jacks, .timetable, .shift dl, .placard, .reserve",
    6,
    phone,
  )
  expect_in_sight_together(tab, "canvas, .undo, .timetable", 3, phone)
}

fn trunks_that_can_grow(tab: BrowserTab) -> List<Text> {
  trunk_names(tab).filter(name => {
    tab.type("Trunk", name)
    tab.is_enabled("Add a wire")
  })
}

fn is_last_lamp_lit(tab: BrowserTab, size: Int) -> Bool {
  tab.count(css(".lamps :nth-child({size}):is(.direct, .detour)")) == 1
}

test "in a shift, the drum runs out, and a busy wire that's taken out is shown as waiting" {
  set_time_limit(720s)
  tab = open_exhibit(phone)
  start_a_shift(tab)
  expect stock(tab) == ("24", "0")
  tab.type("Trunk", "Juniper – Klondike")
  tab.click("Add a wire")
  expect stock(tab) == ("23", "0")
  patch_from_harbor(tab, [0, 1, 2, 4, 5])
  expect stock(tab) == ("3", "0")
  patch_from_harbor(tab, [6])
  expect stock(tab) == ("0", "0") and tab.is_visible("19 wires") and notices(tab).is_empty()
  patch_from_harbor(tab, [6])
  expect tab.is_visible("19 wires") and notices(tab) == ["The drum is empty"]
  expect trunks_that_can_grow(tab).is_empty()

  tab.type("Trunk", "Orchard – Butterfield")
  expect becomes_true(60s, () => is_last_lamp_lit(tab, 16))
  tab.click("Take out a wire")
  expect stock(tab) == ("0", "1") and tab.count(css(".lamps .waiting")) == 1
  expect trunks_that_can_grow(tab) == ["Orchard – Butterfield"]
  tab.type("Trunk", "Orchard – Butterfield")
  tab.click("Add a wire")
  expect stock(tab) == ("0", "0") and tab.is_visible("16 wires")
  tab.click("Take out a wire")
  wait(12s)
  expect stock(tab) == ("1", "0") and tab.count(css(".lamps .waiting")) == 0
}

test "an untouched shift earns no star, and its card doesn't hide the countdown" {
  set_time_limit(720s)
  tab = open_exhibit(small_phone)
  start_a_shift(tab)
  wait(44s)
  expect tab.value("Callers") == "27"
  wait(2s)
  expect tab.value("Callers") == "43" and tab.is_disabled("End the rush")
  wait(43s)
  expect card(tab).is_empty() and running_figure(tab, "Seconds left") == "1"
  wait(1s)
  expect tab.value("Callers") == "27" and tab.is_enabled("Start a rush")
  result = card(tab)
  expect result == [
    "No star yet",
    "Of 3,514 calls dialed, these were turned away:",
    "Your network",
    "703",
    "20.0%",
    "With generous detours",
    "703",
    "20.0%",
    "With no detours at all",
    "478",
    "13.6%",
    "The first star takes fewer than with generous detours.",
    "Your best: 703 turned away",
  ]

  wait(21s)
  expect card(tab) == result and tab.count(css(".earned")) == 0
  expect notices(tab) == ["Starting over in 9 seconds. Touch anything to carry on."]
  expect_in_sight_together(tab, ".notice, .result", 2, small_phone)
  expect_in_sight_together(tab, "canvas, .result", 2, small_phone)
  wait(10s)
  expect card(tab).is_empty() and has_started_over(tab)
}

test "on a small phone, a visitor works three shifts, and presses the card's buttons by keyboard" {
  set_time_limit(720s)
  tab = open_exhibit(small_phone, device: :finger)
  start_a_shift(tab)
  tab.type("Reserve for direct calls", "3")
  wait_unseen(tab, 90s, small_phone)
  expect card(tab)[0] == "Two stars" and card(tab)[3..5] == ["459", "13.1%"]
  expect card(tab)[11..] == ["The third star takes under 10%.", "Your best: 459 turned away"]

  tab.press("tab")
  expect tab.is_focused("Try again")
  tab.press("enter")
  expect card(tab).is_empty() and tab.value("Reserve for direct calls") == "0"
  tab.type("Reserve for direct calls", "2")
  patch_from_harbor(tab, [0, 1, 2, 4, 5, 6])
  wait_unseen(tab, 89750ms, small_phone)
  so_far = running_figure(tab, "Turned away").to_int() else panic("it isn't a number")
  wait(1s)
  expect 271 - 5 <= so_far <= 271 and tab.count(css(".earned")) == 3
  expect card(tab)[0] == "Three stars" and card(tab)[11..] == ["Your best: 271 turned away"]

  start_a_shift(tab)
  patch_from_harbor(tab, [0, 1, 2, 4, 5, 6])
  wait(90s)
  expect card(tab)[0] == "No star yet" and card(tab)[3] == "479"
  expect card(tab).last() == "Your best: 271 turned away"
  expect_in_sight_together(tab, "canvas, .result", 2, small_phone)
  for key in ["tab", "tab", "enter"] { tab.press(key) }
  expect card(tab).is_empty() and tab.is_focused("Work a shift")
}

test "in any window, a shift begins with its panel in sight, and the keyboard reaches the reserve" {
  set_time_limit(720s)
  tab = open_exhibit(desktop, device: :finger, gpu: :missing)
  for (width, height) in windows {
    tab.resize(width, height)
    tab.press_in("Work a shift", "enter")
    expect_in_sight_together(tab, "canvas, .shift", 2, (width, height))
    expect not tab.overflows_horizontally(css("html, .console, .shift, .controls button"))

    for _ in 0..2 { tab.press("tab") }
    expect tab.is_focused("Reserve for direct calls")
    expect_in_sight_together(tab, "canvas, :focus", 2, (width, height))
    tab.press("shift+tab")
    tab.press("enter")
    expect tab.count(css(".shift")) == 0
  }
}

// A card with no star is the tallest.
test "at 1280 by 800, a shift and its card leave the figures, the goal and Start over in sight" {
  set_time_limit(720s)
  tab = open_exhibit(desktop, device: each(Device.finger, Device.mouse))
  controls = tab.bounding_box(css(".controls"))
  always_there = ".placard, .controls, .figures, .hint, footer button"
  start_a_shift(tab)
  expect tab.has_text(css(".hint"), "Turn away as few calls as you can")
  expect_in_sight_together(tab, "{always_there}, .timetable, .shift dl", 7, desktop)
  expect tab.bounding_box(css(".controls")) == controls

  wait_unseen(tab, 90500ms, desktop)
  expect card(tab)[0] == "No star yet"
  expect_in_sight_together(tab, "{always_there}, .result", 6, desktop)
  expect tab.bounding_box(css(".controls")) == controls
  tab.click("Close")
  expect_in_sight_together(tab, "{always_there}, .chart", 6, desktop)
}

test "starting over drops a shift" {
  tab = open_tab("/")
  tab.click("Work a shift")
  expect tab.count(css(".shift")) == 1
  tab.click("Start over")
  expect tab.count(css(".shift")) == 0 and is_demonstrating(tab) and tab.is_visible("0 wires")
}

fn strip_for(tab: BrowserTab, name: Str) -> Text {
  tab.type("Trunk", name)
  strip(tab)
}

fn undo(tab: BrowserTab) -> Text {
  tab.click("Undo")
  strip(tab)
}

test "Undo is disabled at first, and the demonstration's patch doesn't enable it" {
  set_time_limit(720s)
  tab = open_exhibit(phone)
  expect tab.is_disabled("Undo") and tab.attribute("Undo", "data-tip") == "Undo"
  wait_unseen(tab, 20s, phone)
  expect strip(tab) == "Orchard – Butterfield: 16 wires" and tab.is_disabled("Undo")
}

test "Undo takes back each drag and each press in turn, and starting over forgets them" {
  set_time_limit(720s)
  tab = open_exhibit(phone)
  for _ in 0..2 { patch(tab, 5, 2) }
  tab.click("Add a wire")
  expect strip(tab) == "Orchard – Butterfield: 21 wires"
  for size in [20, 16, 0] { expect undo(tab) == "Orchard – Butterfield: {size} wires" }
  expect tab.is_disabled("Undo")

  patch(tab, 5, 2)
  expect tab.is_enabled("Undo")
  tab.click("Start over")
  expect tab.is_disabled("Undo")
}

test "Undo chooses the trunk that it changes, by keyboard too, and leaves the other controls" {
  set_time_limit(720s)
  tab = open_exhibit(phone)
  patch(tab, 0, 1)
  tab.type("Trunk", "Harbor – Klondike")
  tab.click("Take out a wire")
  expect strip(tab) == "Harbor – Klondike: 15 wires"
  tab.type("Reserve for direct calls", "3")
  tab.click("Start a rush")
  tab.type("Trunk", "Mayfair – Klondike")

  expect undo(tab) == "Harbor – Klondike: 16 wires"
  expect strip_for(tab, "Juniper – Klondike") == "Juniper – Klondike: 20 wires"
  tab.type("Trunk", "Mayfair – Klondike")
  tab.focus("Add a wire")
  for key in ["tab", "enter"] { tab.press(key) }
  expect strip(tab) == "Juniper – Klondike: 16 wires"
  expect tab.texts(css(".setting")) == ["43 calls a second", "3 wires a link"]
}

test "in a shift Undo returns a stray drag to the drum, and afterward it leaves the card as it is" {
  set_time_limit(720s)
  tab = open_exhibit(phone)
  patch(tab, 5, 2)
  start_a_shift(tab)
  expect tab.is_disabled("Undo")
  patch(tab, 0, 1)
  expect stock(tab) == ("20", "0")
  wait(1s)
  expect undo(tab) == "Juniper – Klondike: 16 wires" and stock(tab) == ("24", "0")

  tab.type("Reserve for direct calls", "2")
  patch_from_harbor(tab, [0, 1, 2, 4, 5, 6])
  wait_unseen(tab, 89s, phone)
  result = card(tab)
  expect result[..4]
    == ["Three stars", "Of 3,514 calls dialed, these were turned away:", "Your network", "271"]
  expect undo(tab) == "Evergreen – Harbor: 16 wires" and card(tab) == result
  for name in [
    "Harbor – Klondike",
    "Harbor – Juniper",
    "Harbor – Butterfield",
    "Mayfair – Harbor",
    "Orchard – Harbor",
  ] {
    expect strip_for(tab, name) == "{name}: 20 wires"
  }
}

test "on the smallest phone, Undo can be tapped beside the longest trunk's name" {
  tab = open_exhibit(small_phone, device: :finger, gpu: :missing)
  tab.type("Trunk", "Evergreen – Butterfield")
  tab.tap("Add a wire")
  expect_in_sight_together(tab, "canvas, .jacks :is(select, button, .size)", 6, small_phone)
  tab.tap("Undo")
  expect strip(tab) == "Evergreen – Butterfield: 16 wires"
}

test "in a narrow window, Undo's tip doesn't cover the button that's under it" {
  tab = open_tab("/")
  tab.resize(390, 800)
  tab.click("Add a wire")
  tab.hover("Undo")
  wait(1s)
  expect tab.texts(role(:tooltip)) == ["Undo"]
  expect not tab.bounding_box(role(:tooltip)).overlaps(tab.bounding_box("Add a wire"))
}

// Puts two fingers `gap` pixels apart, and spreads them to 2.75 times that. They stay down, since a
// test's zoom ends when they lift.
fn spread_fingers(tab: BrowserTab, target: Str, x: F64, y: F64, gap: F64 = 120.0) {
  tab.finger_down(target, x - gap / 2.0, y)
  tab.finger_down(target, x + gap / 2.0, y, finger: 2)
  tab.finger_move(target, x - 2.75 * gap / 2.0, y)
  tab.finger_move(target, x + 2.75 * gap / 2.0, y, finger: 2)
}

test "a pinch on the placard, the strip or the figures leaves the exhibit at its usual size" {
  set_time_limit(720s)
  (width, height) = each((1280, 800), (390, 800))
  tab = open_exhibit((width, height), device: :finger, gpu: :missing)
  whole = tab.bounding_box(css(".exhibit"))
  for part in [".placard", ".jacks", ".scoreboard dl"] {
    box = tab.bounding_box(css(part))
    spread_fingers(tab, css(part), box.width / 2.0, box.height / 2.0)
    expect tab.bounding_box(css(".exhibit")) == whole
    tab.cancel_touch()
  }
}

// In the second window the page scrolls, in the third the console does, and the last has room below
// the exhibit.
test "wherever two fingers land, and even if one is already scrolling, the page keeps its size" {
  set_time_limit(720s)
  (width, height) = each((1280, 800), (390, 800), (667, 375), (390, 1600))
  tab = open_exhibit((width, height), device: :finger, gpu: :missing)
  tab.tap("Work a shift")
  page = css("html")
  for row in 0..=4 {
    for x in [112.0, F64(width) - 112.0] {
      y = 2.0 + F64(height - 4) * F64(row) / 4.0 - tab.bounding_box(page).y
      spread_fingers(tab, page, x, y, gap: 80.0)
      expect tab.bounding_box(page).width == F64(width)
      tab.cancel_touch()
    }
  }

  x = F64(width) - 200.0
  y = F64(height) * 0.8 - tab.bounding_box(page).y
  tab.finger_down(page, x, y)
  tab.finger_move(page, x, y - 30.0)
  tab.finger_down(page, x + 40.0, y - 30.0, finger: 2)
  tab.finger_move(page, x + 190.0, y - 30.0, finger: 2)
  expect tab.bounding_box(page).width == F64(width)
}

test "on a phone, one finger moves the reserve's slider and scrolls the console" {
  tab = open_exhibit(phone, device: :finger, gpu: :missing)
  placard = tab.bounding_box(css(".placard"))
  tab.finger_down(css(".placard"), 100.0, 100.0)
  tab.finger_move(css(".placard"), 100.0, -100.0)
  tab.finger_up()
  expect tab.bounding_box(css(".placard")).y < placard.y - 150.0

  slider = tab.bounding_box("Reserve for direct calls")
  tab.finger_down("Reserve for direct calls", 8.0, slider.height / 2.0)
  tab.finger_move("Reserve for direct calls", slider.width / 2.0, slider.height / 2.0)
  tab.finger_up()
  expect tab.value("Reserve for direct calls") == "4"
}

test "a drag can begin or end on an exchange's name" {
  set_time_limit(720s)
  (size, device) = each((desktop, Device.mouse), (phone, Device.finger))
  tab = open_exhibit(size, device: device)
  (orchard, butterfield) = (survey(tab).town(5), survey(tab).town(2))
  drag(tab, on_name(tab, 5), on_name(tab, 2), device: device)
  expect strip(tab) == "Orchard – Butterfield: 16 wires"
  drag(tab, on_name(tab, 2, across: 1), orchard, device: device)
  expect strip(tab) == "Orchard – Butterfield: 20 wires"
  drag(tab, butterfield, on_name(tab, 5), device: device)
  expect strip(tab) == "Orchard – Butterfield: 24 wires"
  expect undo(tab) == "Orchard – Butterfield: 20 wires"

  drag(tab, orchard, on_name(tab, 5), device: device)
  expect strip(tab) == "Orchard – Butterfield: 20 wires"
  expect undo(tab) == "Orchard – Butterfield: 16 wires"
}

test "a tap on a name spreads news, and in a shift a drag between names takes wire from the drum" {
  set_time_limit(720s)
  (size, device) = each((desktop, Device.mouse), (phone, Device.finger))
  tab = open_exhibit(size, device: device)
  drag(tab, on_name(tab, 4), on_name(tab, 4), device: device)
  expect becomes_true(4s, () => headline(tab) == "Have you heard?")

  start_a_shift(tab)
  drag(tab, on_name(tab, 4), on_name(tab, 4), device: device)
  wait(4s)
  expect headline(tab) == "A quiet evening"
  drag(tab, on_name(tab, 3), on_name(tab, 0), device: device)
  expect strip(tab) == "Harbor – Klondike: 20 wires" and stock(tab) == ("20", "0")
}

test "in any window, a drag finds each exchange at every corner of its name" {
  set_time_limit(720s)
  (width, height) = windows[each(0..windows.size)]
  tab = open_exhibit((width, height))
  for from in 0..7 {
    to = (from + 1) % 7
    for side in [F32(0), F32(1)] {
      drag(tab, on_name(tab, from, across: side, down: 0), on_name(tab, to, across: side, down: 1))
      expect tab.value("Trunk") == "{exchanges.link_between(from, to)}"
      expect tab.is_visible("20 wires")
      tab.press_in("Undo", "enter")
    }
  }
}

fn is_on_name(tab: BrowserTab, town: Exchange, point: Vec2) -> Bool {
  (top_left, bottom_right) =
    (on_name(tab, town, across: 0, down: 0), on_name(tab, town, across: 1, down: 1))
  top_left.x < point.x < bottom_right.x and top_left.y < point.y < bottom_right.y
}

// It takes a tiny window to crowd the names onto the dials and the trunks.
test "a name gives way to another exchange's dial, but not to a trunk" {
  set_time_limit(720s)
  tab = open_exhibit((120, 400))
  (klondike, harbor) = (survey(tab).town(0), survey(tab).town(3))
  expect is_on_name(tab, 1, klondike)
  drag(tab, klondike, harbor)
  expect strip(tab) == "Harbor – Klondike: 20 wires"

  on_trunk = klondike.mix(harbor, 0.7)
  expect is_on_name(tab, 2, on_trunk)
  drag(tab, on_trunk, klondike)
  expect strip(tab) == "Butterfield – Klondike: 20 wires"
}

test "a double click on the rush's button or the shift's counts once, and on Add or Undo twice" {
  set_time_limit(720s)
  tab = open_exhibit(desktop)
  for (button, callers) in [("Start a rush", "43"), ("End the rush", "27")] {
    tab.double_click(button)
    expect tab.value("Callers") == callers
    wait(1s)
  }

  tab.double_click("Work a shift")
  expect is_in_a_shift(tab)
  wait(5s)
  patch(tab, 0, 1)
  tab.double_click("Leave the shift")
  expect not is_in_a_shift(tab) and strip(tab) == "Juniper – Klondike: 20 wires"
  for (button, size) in [("Add a wire", 22), ("Undo", 20), ("Take out a wire", 18)] {
    tab.double_click(button)
    expect strip(tab) == "Juniper – Klondike: {size} wires"
  }
}

test "on a small phone, a double tap on Close doesn't move the slider that takes its place" {
  set_time_limit(720s)
  tab = open_exhibit(small_phone, device: :finger)
  tab.tap("Work a shift")
  wait(91s)
  scroll_toward(tab, "Close", 500)
  spot = middle_of(tab, "Close")
  press(tab, spot, device: :finger)
  wait(200ms)
  press(tab, spot, device: :finger)
  expect card(tab).is_empty() and not is_in_a_shift(tab)
  expect tab.texts(css(".setting")) == ["27 calls a second", "0 wires a link"]

  wait(1s)
  press(tab, spot, device: :finger)
  expect tab.value("Callers") == "46"
}

// Scrolls the page toward putting the target's middle at `y` in the window.
fn scroll_toward(tab: BrowserTab, target: Str, y: F32) {
  tab.scroll_by(css("canvas"), 0.0, F64(middle_of(tab, target).y - y))
}

fn settings(tab: BrowserTab) -> (List<Text>, Bool) {
  (tab.texts(css(".setting, .size, button")), tab.is_checked("Allow detours"))
}

// Presses the button at `spot`, and then brings the other control there. A press that's a little
// off changes nothing just before half a second is up, and counts just after.
fn expect_counted_once(tab: BrowserTab, device: Device, button: Str, other: Str, spot: Vec2) {
  scroll_toward(tab, button, spot.y)
  before = settings(tab)
  press(tab, spot, device: device)
  after = settings(tab)
  expect after != before
  for (pause, counts) in [(490ms, false), (20ms, true)] {
    wait(pause)
    scroll_toward(tab, other, spot.y)
    press(tab, spot + vec2(8, 4), device: device)
    expect (settings(tab) != after) == counts
  }
}

test "a second press within half a second changes nothing, whatever is there by then" {
  set_time_limit(720s)
  device = each(Device.mouse, Device.finger)
  tab = open_exhibit(small_phone, device: :finger, gpu: :missing)
  for (button, other, x) in [
    ("Start a rush", "End the rush", 80),
    ("Start a rush", "Callers", 80),
    ("Start a rush", "Reserve for direct calls", 80),
    ("Start a rush", "Allow detours", 20),
    ("Work a shift", "Leave the shift", 280),
    ("Work a shift", "Add a wire", 280),
    ("Work a shift", "Start over", 280),
  ] {
    tab.reload()
    tab.scroll_by(css("canvas"), 0.0, -1000.0)

    // The page can't scroll far enough to bring its ends to the same place.
    y = if other == "Add a wire" { middle_of(tab, other).y } else { 535 }
    expect_counted_once(tab, device, button, other, vec2(F32(x), y))
  }
}

test "a second press on the card's buttons changes nothing either" {
  set_time_limit(720s)
  (button, x) = each(("Try again", 80), ("Close", 240))
  tab = open_exhibit(small_phone, device: :finger)
  tab.tap("Work a shift")
  wait_unseen(tab, 91s, small_phone)
  expect_counted_once(tab, :finger, button, "Reserve for direct calls", vec2(F32(x), 450))
}

test "a quick press counts if it's somewhere else, or made with a key" {
  device = each(Device.mouse, Device.finger)
  tab = open_exhibit(desktop, device: :finger, gpu: :missing)
  rush = middle_of(tab, "Start a rush")
  for _ in 0..2 { press(tab, rush, device: device) }
  tab.press_in("End the rush", "enter")
  expect tab.value("Callers") == "27"
  press(tab, vec2(rush.x, middle_of(tab, "Callers").y), device: device)
  expect tab.value("Callers") == "18"
}

const free_play_parts = "canvas, .undo, .placard, .controls button, .scoreboard dl > div"
const shift_parts = "canvas, .undo, .timetable, .shift dl, .placard, .reserve"

test "on a phone that's been scrolled, a shift begins with Undo and the strip in sight" {
  set_time_limit(720s)
  tab = open_exhibit(phone, device: :finger, gpu: :missing)
  for distance in [0.0, 60.0, 100.0, 130.0, 150.0, 200.0, 250.0] {
    tab.scroll_by(css("canvas"), 0.0, distance)
    expect tab.bounding_box(css("html")).y == -distance
    press(tab, middle_of(tab, "Work a shift"), device: :finger)
    expect_in_sight_together(tab, shift_parts, 6, phone)
    expect_in_sight_together(tab, "canvas, .jacks", 2, phone)
    wait(1s)
    tab.reload()
    tab.scroll_by(css("canvas"), 0.0, -1000.0)
  }
}

test "on a phone, Start over brings the demonstration's placard back from under the map" {
  tab = open_exhibit(phone, device: :finger, gpu: :missing)
  tab.tap("Work a shift")
  tab.scroll_by(css("canvas"), 0.0, 1000.0)
  wait(1s)
  press(tab, middle_of(tab, "Start over"), device: :finger)
  expect is_demonstrating(tab)
  expect_in_sight_together(tab, free_play_parts, 8, phone)
}

// Depending on the window, that scrolls the page or the console.
fn scroll_and_press(tab: BrowserTab, button: Str, distance: F64) {
  tab.focus(button)
  for step in [-2000.0, distance] { tab.scroll_by(css(".console"), 0.0, step) }
  tab.press("enter")
}

test "in any window, the last scrolling makes no difference to the strip or to starting over" {
  set_time_limit(720s)
  tab = open_exhibit(desktop, device: :finger, gpu: :missing)
  parts = css("canvas, .jacks, .placard, .figures, footer")
  for (width, height) in windows {
    tab.resize(width, height)
    tab.visit("/")
    opened = tab.bounding_boxes(parts)
    var strips = List<BoundingBox>()
    for distance in [0.0, 130.0, 2000.0] {
      scroll_and_press(tab, "Work a shift", distance)
      strips.push(tab.bounding_box(css(".jacks")))
      expect_in_sight_together(tab, "canvas, .shift", 2, (width, height))
      scroll_and_press(tab, "Start over", distance)
      expect tab.bounding_boxes(parts) == opened
    }

    expect strips.all(box => box == strips[0])
  }
}

test "on a phone, Try again begins a shift with all of its parts in sight" {
  set_time_limit(720s)
  tab = open_exhibit(phone, device: :finger)
  tab.tap("Work a shift")
  wait_unseen(tab, 91s, phone)
  for step in [-2000.0, 130.0] { tab.scroll_by(css("canvas"), 0.0, step) }
  expect tab.bounding_box(css(".undo")).overlaps(tab.bounding_box(css("canvas")))
  press(tab, middle_of(tab, "Try again"), device: :finger)
  expect_in_sight_together(tab, shift_parts, 6, phone)
}

// The page scrolls back to its top under the finger, which is then over "Work a shift".
test "a double tap on Start over leaves the demonstration playing" {
  tab = open_exhibit(phone, device: :finger, gpu: :missing)
  tab.scroll_by(css("canvas"), 0.0, 1000.0)
  spot = middle_of(tab, "Start over")
  device = each(Device.mouse, Device.finger)
  for _ in 0..2 { press(tab, spot, device: device) }
  expect is_demonstrating(tab) and tab.bounding_box(css("html")).y == 0.0
  wait(1s)
  press(tab, spot, device: device)
  expect is_in_a_shift(tab)
}
