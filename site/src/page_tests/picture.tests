// What the GPU draws, read back from its pixels.
import shading { vec2 }
import test_tabs { css, open_tab, role, wait }
import ../exchanges { Exchange }
import ../world { World }
import ./helpers/gestures { let_go, press, pull_cord }
import ./helpers/pixels {
  color, colors_across, colors_along, count_loops, is_gold, is_ivory, is_red, is_sea_red, is_steel,
  is_teal, look,
}
import ./helpers/places { survey }
import ./helpers/readings { figures, headline }
import ./helpers/tabs { desktop, open_exhibit }

with test_tabs

test "without a GPU, the page says what it needs" {
  expect open_tab("/").texts(role(:alert)) == ["This exhibit needs a browser with WebGPU."]
}

test "the island lies in the sea, with lit windows and a named brass dial for each exchange" {
  set_time_limit(5m)
  tab = open_exhibit(desktop, gpu: :drawn_at_first)
  canvas = survey(tab)
  (sea, ground) = (color(tab, vec2(12, 12)), color(tab, canvas.town(0) + vec2(-150, -10)))
  expect sea.b > sea.g + 8 and ground.g > sea.g and ground.g > ground.r

  plates = tab.bounding_boxes(css(".nameplate"))
  expect tab.texts(css(".nameplate")).join(" ").lower_ascii()
    == "klondike juniper butterfield harbor mayfair orchard evergreen"
  for town, plate in plates {
    expect is_gold(color(tab, canvas.town(town) + vec2(0, -14) * canvas.scale))
    middle = vec2(F32(plate.x + plate.width / 2.0), F32(plate.y + plate.height / 2.0))
    expect (middle - canvas.town(town)).length() < 75
  }

  town = canvas.town(5)
  street = [-44, -46, -48].flat_map(
    x => colors_along(tab, town + vec2(F32(x), -20), town + vec2(F32(x), 20))
  )
  expect street.any(seen => seen.r > 100 and seen.r > seen.b)
}

test "the picture comes back after the GPU is lost" {
  set_time_limit(5m)
  tab = open_exhibit(desktop, gpu: :drawn_at_first)
  tab.lose_gpu(missing_for: 1s)
  wait(5s)
  look(tab)
  canvas = survey(tab)
  expect is_gold(color(tab, canvas.town(0) + vec2(0, -14) * canvas.scale))
}

// The demonstration's story takes 150 seconds, so both measures are from the same point in it.
test "the page and the GPU keep nothing from frame to frame that piles up" {
  set_time_limit(10m)
  tab = open_exhibit((100, 200), gpu: :drawn_at_first)
  wait(150s)
  look(tab)
  at_first = tab.memory()
  wait(150s)
  look(tab)
  expect tab.memory() < at_first + 60_000
}

test "a trunk has gold wires whose pulses move, and idle ones" {
  set_time_limit(5m)
  tab = open_exhibit(desktop, gpu: :drawn_at_first)
  wires = colors_across(tab, 3, 4)
  expect wires.count(is_gold) >= 4 and wires.count(is_steel) >= 4
  look(tab)
  later = colors_across(tab, 3, 4)
  expect any k in 0..wires.size {
    is_gold(wires[k]) and is_gold(later[k]) and (wires[k].g - later[k].g).abs() > 40
  }
}

test "the link that has no wires is a dashed line, and detours loop around the exchanges they pass" {
  set_time_limit(5m)
  tab = open_exhibit(desktop, gpu: :drawn_at_first)
  (from, to) = (survey(tab).town(5), survey(tab).town(2))
  line = colors_along(tab, from.mix(to, 0.5), from.mix(to, 0.53))
  expect line.any(seen => seen.g > 130 and seen.b > 110) and line.any(seen => seen.g < 60)

  calls = World(1).experiment.yours.network.calls
  for town in 0..7 {
    is_relaying = calls.any((_, call) => call.route is :detour(via, _, _) and via == town)
    expect (count_loops(tab, [town]) > 0) == is_relaying
  }

  // No cord uses this link, so opening it fades them all.
  press(tab, from.mix(to, 0.5))
  wait(1s)
  look(tab)
  expect count_loops(tab, [0, 1, 2, 3, 4, 5, 6]) == 0
}

test "a rush tangles the map and lights the busy lamps, and a reserve clears it" {
  set_time_limit(10m)
  tab = open_exhibit(desktop, gpu: :drawn_at_first)
  (canvas, towns) = (survey(tab), [0, 1, 2, 3, 4, 5, 6].map(town => Exchange(town)))
  lamp = vec2(0, 7)
  expect not towns.any(town => is_red(color(tab, canvas.town(town) + lamp)))

  tab.click("Start a rush")
  wait(30s)
  look(tab)
  [yours, generous, direct_only] = figures(tab) else panic("there aren't three figures")
  expect yours == generous and yours > direct_only + 4
  expect towns.any(town => is_red(color(tab, canvas.town(town) + lamp)))
  expect headline(tab) == "Tipped into overload"
  expect is_sea_red(tab)
  tangle = count_loops(tab, towns)

  tab.type("Reserve for direct calls", "3")
  wait(30s)
  look(tab)
  expect figures(tab)[0] + 4 < figures(tab)[1]
  expect headline(tab) == "Straight through"
  expect not is_sea_red(tab)
  expect count_loops(tab, towns) < tangle / 2
  expect towns.any(town => colors_across(tab, town, (town + 1) % 7).any(is_teal))

  tab.click("Allow detours")
  wait(13s)
  look(tab)
  expect count_loops(tab, towns) == 0

  // Now every call on the missing link is refused, so sparks fly along it.
  (from, to) = (canvas.town(5), canvas.town(2))
  var red_pixels = 0
  for _ in 0..4 {
    red_pixels += colors_along(tab, from.mix(to, 0.08), from.mix(to, 0.22)).count(is_red)
    if red_pixels > 0 { break }
    wait(1s)
    look(tab)
  }

  expect red_pixels > 0
}

test "a visitor patches a trunk with a cord, fans another out, and breaks some news" {
  set_time_limit(10m)
  tab = open_exhibit(desktop, gpu: :drawn_at_first)
  canvas = survey(tab)
  pull_cord(tab, 5, 2)
  look(tab)
  middle = canvas.town(5).mix(canvas.town(2), 0.5)
  expect colors_along(tab, middle + vec2(0, 70), middle + vec2(0, 110))
      .count(seen => seen.r > 130 and seen.r > 2 * seen.g)
    >= 4
  expect is_ivory(color(tab, canvas.town(2) + vec2(36, 0) * canvas.scale))
  expect not colors_across(tab, 5, 2).any(is_gold)

  let_go(tab)
  wait(8s)
  look(tab)
  expect colors_across(tab, 5, 2).count(is_gold) >= 6

  narrow = colors_across(tab, 3, 4, reach: 42)[..20]
  press(tab, canvas.town(5))
  press(tab, canvas.town(3).mix(canvas.town(4), 0.5))
  wait(1s)
  look(tab)
  expect colors_across(tab, 3, 4, reach: 42)[..20].any(is_gold) and not narrow.any(is_gold)
  expect colors_along(tab, canvas.town(5) - vec2(38, 0), canvas.town(5) - vec2(74, 0)).any(is_ivory)
}
