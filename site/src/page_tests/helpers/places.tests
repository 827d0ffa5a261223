// Where things are, in pixels from the window's top left corner. The map is always in that corner.
import shading { Vec2, vec2 }
import test_tabs { BrowserTab, css }
import ../../exchanges { Exchange }
import ../../layout { Layout }
import ./tabs { WindowSize }

// `scale` is how many pixels make a unit of the map.
pub data Survey { map: Layout, scale: F32 }

pub fn survey(tab: BrowserTab) -> Survey {
  box = tab.bounding_box(css("canvas"))
  map = Layout(F32(box.width / box.height))
  Survey { map, scale: F32(box.width) / map.size.x }
}

pub fn Survey.town(self, town: Exchange) -> Vec2 { @map.place(town) * @scale }

// The point that's this far across and down an exchange's plate, from 0 to 1, keeping a pixel
// inside its edges.
pub fn on_name(tab: BrowserTab, town: Exchange, across: F32 = 0.5, down: F32 = 0.5) -> Vec2 {
  plate = tab.bounding_box("Spread some news in {exchanges.name(town)}")
  inside = vec2(F32(plate.width), F32(plate.height)) - 2
  vec2(F32(plate.x), F32(plate.y)) + 1 + inside * vec2(across, down)
}

pub fn middle_of(tab: BrowserTab, target: Str) -> Vec2 {
  box = tab.bounding_box(target)
  vec2(F32(box.x + box.width / 2.0), F32(box.y + box.height / 2.0))
}

// The selector matches this many parts, and each is wholly in the window and clear of the others.
pub fn expect_in_sight_together(tab: BrowserTab, selector: Str, count: Int, size: WindowSize) {
  parts = tab.bounding_boxes(css(selector))
  expect parts.size == count
  for part in parts {
    expect part.x >= 0.0 and part.x + part.width <= F64(size.0)
    expect part.y >= 0.0 and part.y + part.height <= F64(size.1)
    expect parts.count(other => other.overlaps(part)) == 1
  }
}
