// Working a shift: its timetable, its drum and its card.
import test_tabs { BrowserTab, becomes_true, css, open_tab, wait }
import ./helpers/gestures { patch_from_harbor, pull_cord, start_a_shift }
import ./helpers/places { expect_in_sight_together }
import ./helpers/readings {
  card, has_started_over, is_demonstrating, notices, running_figure, stock, trunk_names,
}
import ./helpers/tabs { open_exhibit, phone, small_phone, wait_unseen }

with test_tabs

const untouched_card: List<Text> = [
  "No star yet",
  "Of 3,514 calls dialed, these were turned away:",
  "Your network",
  "703",
  "20.0%",
  "With generous detours",
  "703",
  "20.0%",
  "With no detours at all",
  "478",
  "13.6%",
  "The first star takes fewer than with generous detours.",
  "Your best: 703 turned away",
]

test "a shift locks the callers, the rush and the news, until it's left" {
  set_time_limit(5m)
  tab = open_exhibit(phone)
  locked = ["Callers", "Start a rush", "Spread some news in Mayfair"]
  tab.type("Callers", "60")
  tab.click("Allow detours")
  tab.click("Work a shift")
  expect locked.all(name => tab.is_disabled(name)) and not tab.has_text(css(".hint"), "news")
  expect tab.texts(css(".setting, .size")) == ["16 wires", "27 calls a second", "0 wires a link"]
  expect tab.is_checked("Allow detours") and running_figure(tab, "Seconds left") == "90"

  tab.type("Reserve for direct calls", "2")
  wait(1s)
  tab.click("Leave the shift")
  expect locked.all(name => tab.is_enabled(name)) and tab.count(css(".shift")) == 0
  expect tab.texts(css(".setting, .size")) == ["16 wires", "27 calls a second", "2 wires a link"]
}

test "starting over drops a shift" {
  tab = open_tab("/")
  tab.click("Work a shift")
  expect tab.count(css(".shift")) == 1
  tab.click("Start over")
  expect tab.count(css(".shift")) == 0 and is_demonstrating(tab) and tab.is_visible("0 wires")
}

// The seconds at which a part of the timetable begins and ends, going by where it's drawn.
fn seconds_spanned(tab: BrowserTab, part: Str) -> (F64, F64) {
  (whole, box) = (tab.bounding_box(css(".timetable")), tab.bounding_box(css(".timetable {part}")))
  from = (box.x - whole.x) / whole.width * 90.0
  (from.round(), (from + box.width / whole.width * 90.0).round())
}

test "a shift's timetable shows the whole evening and marks the present, even while the map is held" {
  set_time_limit(2m)
  tab = open_exhibit(phone)
  start_a_shift(tab)
  expect tab.texts(css(".timetable p")) == [
    "27 calls a second from second 0 to 45",
    "43 calls a second from second 45 to 90",
    "Harbor has news from second 15 to 60",
  ]

  expect [".calm", ".rush", ".news"].map(part => seconds_spanned(tab, part))
    == [(0.0, 45.0), (45.0, 90.0), (15.0, 60.0)]
  pull_cord(tab, 3, 4)
  wait(7s)
  expect running_figure(tab, "Seconds left") == "83" and seconds_spanned(tab, ".now") == (7.0, 7.0)
}

// ## Its clock

fn seconds_left(tab: BrowserTab) -> Text { running_figure(tab, "Seconds left") }

// Ten and a half seconds of a shift have gone by.
fn open_with_80_seconds_left() -> BrowserTab {
  tab = open_exhibit(phone)
  start_a_shift(tab)
  wait(10s)
  expect seconds_left(tab) == "80"
  tab
}

test "a shift stands still while its tab is hidden, and ends as an untouched one does" {
  set_time_limit(2m)
  tab = open_with_80_seconds_left()
  tab.hide()
  wait(5m)
  tab.show()
  wait(500ms)
  expect seconds_left(tab) is "80" | "79"
  wait_unseen(tab, 80s, phone)
  expect card(tab) == untouched_card
}

test "a shift stands still while there's no GPU, and ends as an untouched one does" {
  set_time_limit(2m)
  tab = open_with_80_seconds_left()
  tab.lose_gpu(missing_for: 30s)
  wait(29s)
  expect seconds_left(tab) == "80"

  // The page looks for a GPU every two seconds.
  expect becomes_true(5s, () => seconds_left(tab) == "79")
  wait_unseen(tab, 80s, phone)
  expect card(tab) == untouched_card
}

// ## The drum

fn trunks_that_can_grow(tab: BrowserTab) -> List<Text> {
  trunk_names(tab).filter(name => {
    tab.type("Trunk", name)
    tab.is_enabled("Add a wire")
  })
}

fn is_last_lamp_lit(tab: BrowserTab, size: Int) -> Bool {
  tab.count(css(".lamps :nth-child({size}):is(.direct, .detour)")) == 1
}

test "in a shift, the drum runs out, and a busy wire that's taken out is shown as waiting" {
  set_time_limit(5m)
  tab = open_exhibit(phone)
  start_a_shift(tab)
  expect stock(tab) == ("24", "0")
  tab.type("Trunk", "Juniper – Klondike")
  tab.click("Add a wire")
  expect stock(tab) == ("23", "0")
  patch_from_harbor(tab, [0, 1, 2, 4, 5])
  expect stock(tab) == ("3", "0")
  patch_from_harbor(tab, [6])
  expect stock(tab) == ("0", "0") and tab.is_visible("19 wires") and notices(tab).is_empty()
  patch_from_harbor(tab, [6])
  expect tab.is_visible("19 wires") and notices(tab) == ["The drum is empty"]
  expect trunks_that_can_grow(tab).is_empty()

  tab.type("Trunk", "Orchard – Butterfield")
  expect becomes_true(60s, () => is_last_lamp_lit(tab, 16))
  tab.click("Take out a wire")
  expect stock(tab) == ("0", "1") and tab.count(css(".lamps .waiting")) == 1
  expect trunks_that_can_grow(tab) == ["Orchard – Butterfield"]
  tab.type("Trunk", "Orchard – Butterfield")
  tab.click("Add a wire")
  expect stock(tab) == ("0", "0") and tab.is_visible("16 wires")
  tab.click("Take out a wire")
  wait(12s)
  expect stock(tab) == ("1", "0") and tab.count(css(".lamps .waiting")) == 0
}

// ## The card

test "an untouched shift earns no star, and its card doesn't hide the countdown" {
  set_time_limit(5m)
  tab = open_exhibit(small_phone)
  start_a_shift(tab)
  wait(44s)
  expect tab.value("Callers") == "27"
  wait(2s)
  expect tab.value("Callers") == "43" and tab.is_disabled("End the rush")
  wait(43s)
  expect card(tab).is_empty() and running_figure(tab, "Seconds left") == "1"
  wait(1s)
  expect tab.value("Callers") == "27" and tab.is_enabled("Start a rush")
  expect card(tab) == untouched_card

  wait(21s)
  expect card(tab) == untouched_card and tab.count(css(".earned")) == 0
  expect notices(tab) == ["Starting over in 9 seconds. Touch anything to carry on."]
  expect_in_sight_together(tab, ".notice, .shift-card", 2, small_phone)
  expect_in_sight_together(tab, "canvas, .shift-card", 2, small_phone)
  wait(10s)
  expect card(tab).is_empty() and has_started_over(tab)
}

test "with detours off from the start, a shift ties with that twin and earns one star" {
  set_time_limit(2m)
  tab = open_exhibit(phone)
  tab.click("Work a shift")
  tab.click("Allow detours")
  wait_unseen(tab, 91s, phone)
  expect tab.count(css(".earned")) == 1
  expect card(tab) == [
    "One star",
    "Of 3,514 calls dialed, these were turned away:",
    "Your network",
    "478",
    "13.6%",
    "With generous detours",
    "703",
    "20.0%",
    "With no detours at all",
    "478",
    "13.6%",
    "The second star takes fewer than both of the others.",
    "Your best: 478 turned away",
  ]
}

test "on a small phone, a visitor works three shifts, and presses the card's buttons by keyboard" {
  set_time_limit(10m)
  tab = open_exhibit(small_phone, device: :finger)
  start_a_shift(tab)
  tab.type("Reserve for direct calls", "3")
  wait_unseen(tab, 90s, small_phone)
  expect card(tab)[0] == "Two stars" and card(tab)[3..5] == ["459", "13.1%"]
  expect card(tab)[11..] == ["The third star takes under 10%.", "Your best: 459 turned away"]

  tab.press("tab")
  expect tab.is_focused("Try again")
  tab.press("enter")
  expect card(tab).is_empty() and tab.value("Reserve for direct calls") == "0"
  tab.type("Reserve for direct calls", "2")
  patch_from_harbor(tab, [0, 1, 2, 4, 5, 6])
  wait_unseen(tab, 89750ms, small_phone)
  so_far = running_figure(tab, "Turned away").to_int() else panic("it isn't a number")
  wait(1s)
  expect 271 - 5 <= so_far <= 271 and tab.count(css(".earned")) == 3
  expect card(tab)[0] == "Three stars" and card(tab)[11..] == ["Your best: 271 turned away"]

  start_a_shift(tab)
  patch_from_harbor(tab, [0, 1, 2, 4, 5, 6])
  wait(90s)
  expect card(tab)[0] == "No star yet" and card(tab)[3] == "479"
  expect card(tab).last() == "Your best: 271 turned away"
  expect_in_sight_together(tab, "canvas, .shift-card", 2, small_phone)
  for key in ["tab", "tab", "enter"] { tab.press(key) }
  expect card(tab).is_empty() and tab.is_focused("Work a shift")
}
