// The demonstration, and the wait before the exhibit starts over for the next visitor.
import shading { vec2 }
import test_tabs { BoundingBox, BrowserTab, becomes_true, css, open_tab, role, wait }
import ../exchanges
import ./helpers/gestures { hold, let_go, move_to, patch, press, pull_cord }
import ./helpers/places { survey }
import ./helpers/readings { has_started_over, is_demonstrating, notices }
import ./helpers/tabs { desktop, open_exhibit, phone, wait_unseen }

with test_tabs

test "any control stops the demonstration, and starting over brings it back" {
  tab = open_tab("/")
  expect tab.has_text(css(".hint"), "plays by itself")
  if each(true, false) { tab.click("Start a rush") } else { tab.type("Callers", "9") }
  expect tab.has_text(css(".hint"), "Drag between exchanges")
  tab.click("Start over")
  expect tab.has_text(css(".hint"), "plays by itself") and tab.value("Callers") == "27"
}

test "a key that works no control doesn't stop the demonstration" {
  tab = open_tab("/")
  for key in ["tab", "a", "escape"] { tab.press(key) }
  expect is_demonstrating(tab)
}

// ## Starting over

// A visitor patches Orchard to Butterfield, starts a rush and reserves three wires. Time passes
// faster on a small map.
fn leave_a_rush() -> BrowserTab {
  tab = open_exhibit(phone)
  patch(tab, 5, 2)
  tab.click("Start a rush")
  tab.type("Reserve for direct calls", "3")
  tab
}

fn is_as_left(tab: BrowserTab) -> Bool {
  tab.texts(css(".setting, .size")) == ["16 wires", "43 calls a second", "3 wires a link"]
    and not is_demonstrating(tab)
}

test "two minutes after a visitor leaves, the exhibit counts down and starts over" {
  set_time_limit(5m)
  tab = leave_a_rush()
  wait_unseen(tab, 109s, phone)
  expect notices(tab).is_empty()
  parts = css("canvas, button, input, select")
  places = tab.bounding_boxes(parts)

  wait(2s)
  expect notices(tab) == ["Starting over in 9 seconds. Touch anything to carry on."]
  expect tab.bounding_box(role(:alert)).overlaps(tab.bounding_box(css("canvas")))
  expect tab.bounding_boxes(parts) == places

  wait(8s)
  expect notices(tab) == ["Starting over in 1 second. Touch anything to carry on."]
  expect is_as_left(tab)
  wait(2s)
  expect has_started_over(tab)
  wait_unseen(tab, 20s, phone)
  expect tab.is_visible("16 wires") and is_demonstrating(tab)
}

// In the first window the page scrolls, and in the second the console does.
test "the next visitor doesn't find the last one's scrolling, focus or tip" {
  set_time_limit(5m)
  (width, height) = each((320, 568), (667, 375))
  tab = open_exhibit((width, height))
  placard = tab.bounding_box(css(".placard"))
  tab.click("Allow detours")
  for _ in 0..2 { tab.press("tab") }
  wait(119s)
  expect tab.bounding_box(css(".placard")).y < placard.y and tab.count(role(:tooltip)) == 1

  wait(2s)
  expect has_started_over(tab) and tab.bounding_box(css(".placard")) == placard
  expect tab.count(css(":focus")) == 0 and tab.count(role(:tooltip)) == 0
}

// ## What counts as a touch

test "a mouse that only hovers doesn't keep the exhibit from starting over" {
  set_time_limit(5m)
  tab = leave_a_rush()
  canvas = survey(tab)
  for k in 0..12 {
    move_to(tab, canvas.town(k % 7))
    if k % 2 == 1 { tab.hover("Add a wire") }
    wait(10s)
  }

  wait(1s)
  expect has_started_over(tab)
}

test "a press on the notice removes it, and opens the trunk that lies under it" {
  set_time_limit(2m)
  tab = open_exhibit(desktop)
  tab.click("Start a rush")
  wait_unseen(tab, 112s, desktop)
  canvas = survey(tab)
  spot = canvas.town(6).mix(canvas.town(3), 0.49)
  expect tab.bounding_box(role(:alert))
    .overlaps(BoundingBox { x: F64(spot.x), y: F64(spot.y), width: 1.0, height: 1.0 })

  hold(tab, spot)
  expect notices(tab).is_empty() and tab.value("Trunk") == "{exchanges.link_between(6, 3)}"
}

test "a key begins the two minutes again" {
  set_time_limit(5m)
  tab = leave_a_rush()
  wait_unseen(tab, 115s, phone)
  expect notices(tab).size == 1
  tab.press("tab")
  expect notices(tab).is_empty()
  wait_unseen(tab, 109s, phone)
  expect notices(tab).is_empty()
  wait(10s)
  expect is_as_left(tab)
  wait(2s)
  expect has_started_over(tab)
}

type Touch = escape_from_a_tip | disabled_button | below_the_exhibit | slider

fn make_touch(tab: BrowserTab, touch: Touch) {
  match touch {
    :escape_from_a_tip => {
      tab.hover(css(".scoreboard div.generous"))
      wait(500ms)
      expect tab.count(role(:tooltip)) == 1
      tab.press("escape")
    }
    :disabled_button => {
      expect tab.is_disabled("Take out a wire")
      button = tab.bounding_box("Take out a wire")
      press(tab, vec2(F32(button.x), F32(button.y)) + 10)
    }
    :below_the_exhibit => {
      expect tab.bounding_box(css(".exhibit")).height < 1590.0
      press(tab, vec2(100, 1590))
    }
    :slider => tab.type("Callers", "50")
  }
}

// The touches are 56 seconds apart, so if one went unheard, the notice would be up before the next.
test "a touch counts wherever it's made" {
  set_time_limit(5m)
  tab = open_exhibit((390, 1600))
  tab.click("Start a rush")
  for touch in Touch.all {
    wait_unseen(tab, 56s, (390, 1600))
    expect notices(tab).is_empty()
    make_touch(tab, touch)
  }

  wait_unseen(tab, 56s, (390, 1600))
  expect notices(tab).is_empty() and not is_demonstrating(tab)
}

test "the time doesn't run while a cord is held, and begins again when it's let go" {
  set_time_limit(10m)
  tab = open_exhibit(phone)
  pull_cord(tab, 3, 4)
  expect not becomes_true(200s, () => not notices(tab).is_empty())
  let_go(tab)
  expect tab.is_visible("20 wires")
  wait(119s)
  expect tab.is_visible("20 wires")
  wait(2s)
  tab.type("Trunk", "Mayfair – Harbor")
  expect tab.is_visible("16 wires")
}

test "a second finger on the open sea holds the time too, until the touch is interrupted" {
  set_time_limit(5m)
  tab = open_exhibit(phone)
  tab.finger_down(css("canvas"), 10.0, 10.0)
  tab.finger_down(css("canvas"), 380.0, 10.0, finger: 2)
  tab.finger_up()
  wait(15s)
  tab.cancel_touch()
  wait(109s)
  expect notices(tab).is_empty() and not is_demonstrating(tab)
  wait(2s)
  expect notices(tab).size == 1
}
