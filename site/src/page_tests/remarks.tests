// What the guide says on the placard.
import test_tabs { css, open_tab, wait }
import ./helpers/gestures { empty_trunks, fill_trunks, patch }
import ./helpers/readings { headline, stock, strip, suggestion, trunk_names }
import ./helpers/tabs { open_exhibit, phone, wait_unseen }

with test_tabs

test "the first placard says what to do" {
  expect suggestion(open_tab("/")) == "Drag from Orchard to Butterfield to patch it."
}

test "with 24 wires on every link, the placard says that a rush has wire enough" {
  set_time_limit(10m)
  tab = open_exhibit(phone)
  fill_trunks(tab, trunk_names(tab))
  wait_unseen(tab, 20s, phone)
  tab.click("Start a rush")
  wait_unseen(tab, 10s, phone)
  expect headline(tab) == "The lines are filling"
  wait_unseen(tab, 20s, phone)
  expect tab.texts(css(".placard :is(h2, p)")) == [
    "Wire enough, for now",
    "Even this many callers nearly always find a direct wire, so the routing hardly matters. But all that copper has to be paid for.",
    "Take some wires out, and see where it tips.",
  ]

  tab.type("Reserve for direct calls", "3")
  wait_unseen(tab, 10s, phone)
  expect headline(tab) == "Wire enough, for now"
  tab.click("Allow detours")
  wait(3s)
  expect headline(tab) == "Direct, or not at all"
}

test "with a town cut off, the guide asks for wire, on a quiet evening and in a rush" {
  set_time_limit(5m)
  tab = open_exhibit(phone)
  klondikes = trunk_names(tab).filter(name => name.ends_with("Klondike"))
  expect klondikes.size == 6
  empty_trunks(tab, klondikes)
  wait_unseen(tab, 30s, phone)
  expect headline(tab) == "Not everyone gets through"
  expect suggestion(tab) == "Drag between exchanges to add wires."

  tab.type("Callers", "60")
  wait_unseen(tab, 30s, phone)
  expect headline(tab) == "Too little copper"
  expect suggestion(tab) == "Drag between exchanges to add wires."
}

test "with a reserve on a quiet evening, the guide asks for a rush" {
  tab = open_exhibit(phone)
  patch(tab, 5, 2)
  tab.type("Reserve for direct calls", "2")
  wait(4s)
  expect headline(tab) == "A reserve in waiting" and suggestion(tab) == "Now start a rush."
}

// ## Holding a few wires back

test "when a reserve is set in a tangle, the guide says to watch the violet" {
  set_time_limit(5m)
  tab = open_exhibit(phone)
  patch(tab, 5, 2)
  tab.click("Start a rush")
  wait_unseen(tab, 30s, phone)
  tab.type("Reserve for direct calls", "3")
  wait(3s)
  expect headline(tab) == "Holding a few wires back"
  expect suggestion(tab) == "Watch the violet give way to gold."
  wait_unseen(tab, 27s, phone)
  expect headline(tab) == "Straight through"
}

test "when a large reserve leaves no detours to watch, the guide suggests a smaller one" {
  set_time_limit(5m)
  tab = open_exhibit(phone)
  patch(tab, 5, 2)
  tab.type("Callers", "36")
  tab.type("Reserve for direct calls", "8")
  wait_unseen(tab, 44500ms, phone)
  expect headline(tab) == "Holding a few wires back"
  expect suggestion(tab) == "Try a smaller reserve."
  expect tab.has_text(css(".placard"), "The last free wires on each link, in green")
}

test "when a small reserve has no detours to clear, the guide points to the figures" {
  set_time_limit(10m)
  tab = open_exhibit(phone)
  fill_trunks(tab, trunk_names(tab))
  tab.type("Reserve for direct calls", "3")
  wait_unseen(tab, 20s, phone)
  tab.click("Start a rush")
  wait_unseen(tab, 5s, phone)
  expect headline(tab) == "Holding a few wires back"
  expect suggestion(tab) == "Compare the three figures."
}

// ## In a shift

test "in a shift the placard's suggestion follows the drum and the controls, and nothing moves" {
  (width, height) = each((320, 568), (1280, 800))
  tab = open_exhibit((width, height), device: :finger, gpu: :missing)
  placard = tab.bounding_box(css(".placard")).height
  var seen = List<Text>()
  tab.click("Work a shift")
  for step in 0..4 {
    match step {
      1 => fill_trunks(tab, ["Juniper – Klondike", "Orchard – Juniper", "Orchard – Mayfair"])
      2 => tab.type("Reserve for direct calls", "2")
      3 => tab.click("Allow detours")
      else => {}
    }

    seen.push(suggestion(tab))
    expect tab.bounding_box(css(".placard")).height == placard
    expect not tab.overflows_horizontally(css("html, .console, .shift, .controls button"))
  }

  expect headline(tab) == "A quiet evening"
  expect seen == [
    "Drag from Harbor to give it more wire.",
    "Set the reserve to two or three wires.",
    "Keep the reserve where it is.",
    "Allow detours, and try a reserve.",
  ]
}

test "in a shift the guide asks for a gap to be patched, then for Harbor's wire, then for any" {
  set_time_limit(2m)
  tab = open_exhibit(phone)
  tab.click("Work a shift")
  tab.type("Reserve for direct calls", "2")
  empty_trunks(tab, ["Juniper – Klondike"])
  expect suggestion(tab) == "Drag along an empty link to patch it."

  patch(tab, 0, 1)
  expect strip(tab) == "Juniper – Klondike: 16 wires" and stock(tab) == ("24", "0")
  expect suggestion(tab) == "Drag from Harbor to give it more wire."
  wait_unseen(tab, 59s, phone)
  expect suggestion(tab) == "Drag from Harbor to give it more wire."
  wait(2s)
  expect suggestion(tab) == "Drag to lay what's left on the drum."
}
