// The strip under the map: a trunk's lamps, its buttons and Undo.
import test_tabs { BrowserTab, css, open_tab, wait }
import ../exchanges
import ../world { World }
import ./helpers/gestures { patch, patch_from_harbor, start_a_shift, undo }
import ./helpers/readings { card, stock, strip }
import ./helpers/tabs { open_exhibit, phone, wait_unseen }

with test_tabs

test "the strip counts a trunk's wires, and adds and takes them out" {
  tab = open_tab("/")
  expect tab.is_visible("0 wires") and tab.is_disabled("Take out a wire")
  for _ in 0..24 { tab.click("Add a wire") }
  expect tab.is_disabled("Add a wire")
  tab.click("Take out a wire")
  tab.type("Reserve for direct calls", "2")
  expect tab.texts(css(".key li")) == ["0 direct", "0 on detours", "2 in reserve", "21 idle"]
  expect tab.count(css(".lamps .reserved")) == 2 and tab.count(css(".lamps .absent")) == 1
}

test "the strip lights a lamp for each call on the trunk that's chosen" {
  tab = open_tab("/")
  tab.type("Trunk", "Orchard – Juniper")
  lines = World(1).experiment.yours.network
  holders = lines.trunks[exchanges.link_between(5, 1)].holders.filter_map(holder => holder)
  direct = holders.count(id => lines.calls[id].route is :direct(_))
  expect 0 < direct < holders.size and tab.is_visible("16 wires")
  expect tab.texts(css(".key li"))[..2] == ["{direct} direct", "{holders.size - direct} on detours"]
  expect tab.count(css(".lamps .direct")) == direct
}

// ## Undo

fn strip_for(tab: BrowserTab, name: Str) -> Text {
  tab.type("Trunk", name)
  strip(tab)
}

test "Undo is disabled at first, and the demonstration's patch doesn't enable it" {
  set_time_limit(2m)
  tab = open_exhibit(phone)
  expect tab.is_disabled("Undo") and tab.attribute("Undo", "data-tip") == "Undo"
  wait_unseen(tab, 20s, phone)
  expect strip(tab) == "Orchard – Butterfield: 16 wires" and tab.is_disabled("Undo")
}

test "Undo takes back each drag and each press in turn, and starting over forgets them" {
  set_time_limit(2m)
  tab = open_exhibit(phone)
  for _ in 0..2 { patch(tab, 5, 2) }
  tab.click("Add a wire")
  expect strip(tab) == "Orchard – Butterfield: 21 wires"
  for size in [20, 16, 0] { expect undo(tab) == "Orchard – Butterfield: {size} wires" }
  expect tab.is_disabled("Undo")

  patch(tab, 5, 2)
  expect tab.is_enabled("Undo")
  tab.click("Start over")
  expect tab.is_disabled("Undo")
}

test "Undo chooses the trunk that it changes, by keyboard too, and leaves the other controls" {
  set_time_limit(2m)
  tab = open_exhibit(phone)
  patch(tab, 0, 1)
  tab.type("Trunk", "Harbor – Klondike")
  tab.click("Take out a wire")
  expect strip(tab) == "Harbor – Klondike: 15 wires"
  tab.type("Reserve for direct calls", "3")
  tab.click("Start a rush")
  tab.type("Trunk", "Mayfair – Klondike")

  expect undo(tab) == "Harbor – Klondike: 16 wires"
  expect strip_for(tab, "Juniper – Klondike") == "Juniper – Klondike: 20 wires"
  tab.type("Trunk", "Mayfair – Klondike")
  tab.focus("Add a wire")
  for key in ["tab", "enter"] { tab.press(key) }
  expect strip(tab) == "Juniper – Klondike: 16 wires"
  expect tab.texts(css(".setting")) == ["43 calls a second", "3 wires a link"]
}

test "in a shift Undo returns a stray drag to the drum, and afterward it leaves the card as it is" {
  set_time_limit(5m)
  tab = open_exhibit(phone)
  patch(tab, 5, 2)
  start_a_shift(tab)
  expect tab.is_disabled("Undo")
  patch(tab, 0, 1)
  expect stock(tab) == ("20", "0")
  wait(1s)
  expect undo(tab) == "Juniper – Klondike: 16 wires" and stock(tab) == ("24", "0")

  tab.type("Reserve for direct calls", "2")
  patch_from_harbor(tab, [0, 1, 2, 4, 5, 6])
  wait_unseen(tab, 89s, phone)
  result = card(tab)
  expect result[..4]
    == ["Three stars", "Of 3,514 calls dialed, these were turned away:", "Your network", "271"]
  expect undo(tab) == "Evergreen – Harbor: 16 wires" and card(tab) == result
  for name in [
    "Harbor – Klondike",
    "Harbor – Juniper",
    "Harbor – Butterfield",
    "Mayfair – Harbor",
    "Orchard – Harbor",
  ] {
    expect strip_for(tab, name) == "{name}: 20 wires"
  }
}
