// Taps and drags on the map, by mouse and by finger.
import shading { Vec2 }
import test_tabs { BrowserTab, becomes_true, css, wait }
import ../exchanges { Exchange }
import ./helpers/gestures { drag, hold, let_go, move_to, press, start_a_shift, undo }
import ./helpers/places { middle_of, on_name, survey }
import ./helpers/readings { headline, stock, strip, suggestion }
import ./helpers/tabs { Device, desktop, open_exhibit, phone, windows }

with test_tabs

test "it fits a phone, where a second finger doesn't disturb a cord" {
  tab = open_exhibit(phone)
  expect not tab.overflows_horizontally(css("html"))
  expect tab.bounding_boxes(css(".nameplate"))
    .all(plate => plate.x >= 0.0 and plate.x + plate.width <= 390.0)

  canvas = survey(tab)
  (from, to, other) = (canvas.town(0).to_f64(), canvas.town(3).to_f64(), canvas.town(6).to_f64())
  tab.finger_down(css("canvas"), from.x, from.y)
  tab.finger_down(css("canvas"), other.x, other.y, finger: 2)
  tab.finger_up(finger: 2)
  tab.finger_move(css("canvas"), to.x, to.y)
  tab.finger_up()
  expect tab.is_visible("20 wires") and tab.value("Trunk") == "{exchanges.link_between(0, 3)}"
}

test "a drag can begin or end on an exchange's name" {
  set_time_limit(2m)
  (size, device) = each((desktop, Device.mouse), (phone, Device.finger))
  tab = open_exhibit(size, device: device)
  (orchard, butterfield) = (survey(tab).town(5), survey(tab).town(2))
  drag(tab, on_name(tab, 5), on_name(tab, 2), device: device)
  expect strip(tab) == "Orchard – Butterfield: 16 wires"
  drag(tab, on_name(tab, 2, across: 1), orchard, device: device)
  expect strip(tab) == "Orchard – Butterfield: 20 wires"
  drag(tab, butterfield, on_name(tab, 5), device: device)
  expect strip(tab) == "Orchard – Butterfield: 24 wires"
  expect undo(tab) == "Orchard – Butterfield: 20 wires"

  drag(tab, orchard, on_name(tab, 5), device: device)
  expect strip(tab) == "Orchard – Butterfield: 20 wires"
  expect undo(tab) == "Orchard – Butterfield: 16 wires"
}

test "a tap on a name spreads news, and in a shift a drag between names takes wire from the drum" {
  set_time_limit(2m)
  (size, device) = each((desktop, Device.mouse), (phone, Device.finger))
  tab = open_exhibit(size, device: device)
  drag(tab, on_name(tab, 4), on_name(tab, 4), device: device)
  expect becomes_true(4s, () => headline(tab) == "Have you heard?")

  start_a_shift(tab)
  drag(tab, on_name(tab, 4), on_name(tab, 4), device: device)
  wait(4s)
  expect headline(tab) == "A quiet evening"
  drag(tab, on_name(tab, 3), on_name(tab, 0), device: device)
  expect strip(tab) == "Harbor – Klondike: 20 wires" and stock(tab) == ("20", "0")
}

test "a cord that's let go off the map lays nothing, but one that comes back does" {
  tab = open_exhibit(desktop)
  (orchard, placard) = (on_name(tab, 5), middle_of(tab, css(".placard")))
  drag(tab, orchard, placard)
  expect strip(tab) == "Orchard – Butterfield: 0 wires" and tab.is_disabled("Undo")
  wait(4s)
  expect headline(tab) == "One trunk is missing"

  hold(tab, orchard)
  for stop in [placard, on_name(tab, 2)] { move_to(tab, stop) }
  let_go(tab)
  expect strip(tab) == "Orchard – Butterfield: 16 wires"
}

test "only the mouse's main button spreads news" {
  tab = open_exhibit(desktop)
  mayfair = on_name(tab, 4)
  tab.point_at(css("canvas"), F64(mayfair.x), F64(mayfair.y))
  tab.right_click(css("canvas"))
  wait(4s)
  expect headline(tab) == "One trunk is missing"

  press(tab, mayfair)
  wait(4s)
  expect headline(tab) == "Have you heard?"
  expect suggestion(tab) == "Tap a trunk to see who holds its wires."
}

test "in any window, a drag finds each exchange at every corner of its name" {
  set_time_limit(5m)
  (width, height) = windows[each(0..windows.size)]
  tab = open_exhibit((width, height))
  for from in 0..7 {
    to = (from + 1) % 7
    for side in [F32(0), F32(1)] {
      drag(tab, on_name(tab, from, across: side, down: 0), on_name(tab, to, across: side, down: 1))
      expect tab.value("Trunk") == "{exchanges.link_between(from, to)}"
      expect tab.is_visible("20 wires")
      tab.press_in("Undo", "enter")
    }
  }
}

fn is_on_name(tab: BrowserTab, town: Exchange, point: Vec2) -> Bool {
  (top_left, bottom_right) =
    (on_name(tab, town, across: 0, down: 0), on_name(tab, town, across: 1, down: 1))
  top_left.x < point.x < bottom_right.x and top_left.y < point.y < bottom_right.y
}

// It takes a tiny window to crowd the names onto the dials and the trunks.
test "a name gives way to another exchange's dial, but not to a trunk" {
  tab = open_exhibit((120, 400))
  (klondike, harbor) = (survey(tab).town(0), survey(tab).town(3))
  expect is_on_name(tab, 1, klondike)
  drag(tab, klondike, harbor)
  expect strip(tab) == "Harbor – Klondike: 20 wires"

  on_trunk = klondike.mix(harbor, 0.7)
  expect is_on_name(tab, 2, on_trunk)
  drag(tab, on_trunk, klondike)
  expect strip(tab) == "Butterfield – Klondike: 20 wires"
}
