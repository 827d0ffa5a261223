// What's drawn on the map. These need a tab that was opened with `gpu: :drawn_at_first`.
import shading { Vec2, vec2 }
import test_tabs { BrowserTab, TestColor, css, wait }
import ../../exchanges { Exchange }
import ./places { survey }

// Draws the next two frames.
pub fn look(tab: BrowserTab) {
  tab.set_gpu_drawing(true)
  wait(500ms)
  tab.set_gpu_drawing(false)
}

pub fn color(tab: BrowserTab, at: Vec2) -> TestColor {
  tab.color_at(css("canvas"), F64(at.x), F64(at.y))
}

// The colors of the pixels along a line.
pub fn colors_along(tab: BrowserTab, from: Vec2, to: Vec2) -> List<TestColor> {
  count = (to - from).length().to_int_clamped(1, 500)
  List.filled_by(count, k => color(tab, from.mix(to, F32(k) / F32(count))))
}

// The colors across the middle of a link.
pub fn colors_across(
  tab: BrowserTab,
  a: Exchange,
  b: Exchange,
  reach: F32 = 14,
) -> List<TestColor> {
  canvas = survey(tab)
  middle = canvas.town(a).mix(canvas.town(b), 0.5)
  sideways = (canvas.town(b) - middle).normalize_or_zero().perpendicular() * reach
  colors_along(tab, middle - sideways, middle + sideways)
}

pub fn is_gold(seen: TestColor) -> Bool { seen.r > 110 and seen.r > seen.g > seen.b + 20 }

pub fn is_steel(seen: TestColor) -> Bool { 45 < seen.b < 90 and seen.b > seen.g > seen.r }

fn is_violet(seen: TestColor) -> Bool { seen.b > 120 and seen.b > seen.g + 30 and seen.r > seen.g }

pub fn is_red(seen: TestColor) -> Bool {
  seen.r > 200 and seen.r > seen.g + 70 and seen.g < seen.b + 30
}

pub fn is_teal(seen: TestColor) -> Bool {
  seen.g > 110 and seen.g > seen.r + 30 and seen.b > seen.r
}

pub fn is_ivory(seen: TestColor) -> Bool { seen.r > 170 and seen.g > 160 and seen.b > 140 }

pub fn is_sea_red(tab: BrowserTab) -> Bool {
  sea = color(tab, vec2(12, 12))
  sea.r > 2 * sea.b
}

// The pixels of cord that loop behind the exchanges, on the side that has no trunks.
pub fn count_loops(tab: BrowserTab, towns: [Exchange]) -> Int {
  canvas = survey(tab)
  towns.sum(town => {
    outward = (canvas.map.place(town) - canvas.map.size / 2).normalize_or_zero() * canvas.scale
    colors_along(tab, canvas.town(town) + outward * 34, canvas.town(town) + outward * 54)
      .count(is_violet)
  })
}
