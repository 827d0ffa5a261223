// What the guide says on the placard.
import test_tabs { css, open_tab, wait }
import ./helpers/gestures { fill_trunks, patch }
import ./helpers/readings { headline, suggestion, trunk_names }
import ./helpers/tabs { open_exhibit, phone, wait_unseen }

with test_tabs

test "the first placard says what to do" {
  expect suggestion(open_tab("/")) == "Drag from Orchard to Butterfield to patch it."
}

test "with 24 wires on every link, the placard says that a rush has wire enough" {
  set_time_limit(10m)
  tab = open_exhibit(phone)
  fill_trunks(tab, trunk_names(tab))
  wait_unseen(tab, 20s, phone)
  tab.click("Start a rush")
  wait_unseen(tab, 10s, phone)
  expect headline(tab) == "The lines are filling"
  wait_unseen(tab, 20s, phone)
  expect tab.texts(css(".placard :is(h2, p)")) == [
    "Wire enough, for now",
    "Even this many callers nearly always find a direct wire, so the routing hardly matters. But all that copper has to be paid for.",
    "Take some wires out, and see where it tips.",
  ]

  tab.type("Reserve for direct calls", "3")
  wait_unseen(tab, 10s, phone)
  expect headline(tab) == "Wire enough, for now"
  tab.click("Allow detours")
  wait(3s)
  expect headline(tab) == "Direct, or not at all"
}

// ## Holding a few wires back

test "when a reserve is set in a tangle, the guide says to watch the violet" {
  set_time_limit(2m)
  tab = open_exhibit(phone)
  patch(tab, 5, 2)
  tab.click("Start a rush")
  wait_unseen(tab, 30s, phone)
  tab.type("Reserve for direct calls", "3")
  wait(3s)
  expect headline(tab) == "Holding a few wires back"
  expect suggestion(tab) == "Watch the violet give way to gold."
  wait_unseen(tab, 27s, phone)
  expect headline(tab) == "Straight through"
}

test "when a large reserve leaves no detours to watch, the guide suggests a smaller one" {
  set_time_limit(2m)
  tab = open_exhibit(phone)
  patch(tab, 5, 2)
  tab.type("Callers", "36")
  tab.type("Reserve for direct calls", "8")
  wait_unseen(tab, 44500ms, phone)
  expect headline(tab) == "Holding a few wires back"
  expect suggestion(tab) == "Try a smaller reserve."
  expect tab.has_text(css(".placard"), "The last free wires on each link, in green")
}

test "when a small reserve has no detours to clear, the guide points to the figures" {
  set_time_limit(5m)
  tab = open_exhibit(phone)
  fill_trunks(tab, trunk_names(tab))
  tab.type("Reserve for direct calls", "3")
  wait_unseen(tab, 20s, phone)
  tab.click("Start a rush")
  wait_unseen(tab, 5s, phone)
  expect headline(tab) == "Holding a few wires back"
  expect suggestion(tab) == "Compare the three figures."
}

// ## In a shift

test "in a shift the placard's suggestion follows the drum and the controls, and nothing moves" {
  (width, height) = each((320, 568), (1280, 800))
  tab = open_exhibit((width, height), device: :finger, gpu: :missing)
  placard = tab.bounding_box(css(".placard")).height
  var seen = List<Text>()
  tab.click("Work a shift")
  for step in 0..4 {
    match step {
      1 => fill_trunks(tab, ["Juniper – Klondike", "Orchard – Juniper", "Orchard – Mayfair"])
      2 => tab.type("Reserve for direct calls", "2")
      3 => tab.click("Allow detours")
      else => {}
    }

    seen.push(suggestion(tab))
    expect tab.bounding_box(css(".placard")).height == placard
    expect not tab.overflows_horizontally(css("html, .console, .shift, .controls button"))
  }

  expect headline(tab) == "A quiet evening"
  expect seen == [
    "Drag from Harbor to give it more wire.",
    "Set the reserve to two or three wires.",
    "Keep the reserve where it is.",
    "Allow detours, and try a reserve.",
  ]
}
