// The shape of a trunk on the map: a ribbon of wires that's gathered in at both ends.
import shading { Vec2, mix, smoothstep }
import ./trunk { Wire }

const wire_gap = 1.8
const opened_wire_gap = 5.0

// Wires take this far to spread out from an exchange.
const neck_length = 135.0

// `wires` is fractional while the bundle is growing or shrinking. As `opened` goes from 0 to 1, its
// wires fan out far enough to be counted.
pub data Bundle { from: Vec2, to: Vec2, wires: F32, opened: F32 = 0 }

pub fn Bundle.length(self) -> F32 { (@to - @from).length() }

pub fn Bundle.sideways(self) -> Vec2 { (@to - @from).normalize_or_zero().perpendicular() }

fn Bundle.gap(self) -> F32 { mix(wire_gap, opened_wire_gap, @opened) }

pub fn Bundle.half_width(self) -> F32 { @wires * @gap() / 2 }

// How far a wire lies to the side of the bundle's middle.
pub fn Bundle.offset(self, wire: Wire) -> F32 { (F32(wire) + 0.5) * @gap() - @half_width() }

// How much of its width the bundle has. `along` goes from 0 at one end to 1 at the other.
pub fn Bundle.spread(self, along: F32) -> F32 {
  from_exchange = min(along, 1 - along) * @length()
  mix(0.15, 1, smoothstep(-20, neck_length, from_exchange))
}

pub fn Bundle.point(self, along: F32, offset: F32) -> Vec2 {
  @from.mix(@to, along) + @sideways() * (offset * @spread(along))
}

// Whether a point is on the bundle, or near enough for a finger.
pub fn Bundle.covers(self, point: Vec2) -> Bool {
  along = (point - @from).dot(@to - @from) / (@to - @from).length_squared()
  0 <= along <= 1 and (point - @from).dot(@sideways()).abs() < @half_width() * @spread(along) + 7
}

test "wires lie evenly on both sides of the middle, and gather under the dials" {
  ribbon = Bundle { from: Vec2.zero(), to: shading.vec2(400, 0), wires: 24, opened: 1 }
  expect ribbon.point(0.5, ribbon.offset(0)) == shading.vec2(200, -57.5)
  expect ribbon.point(0.5, ribbon.offset(23)) == shading.vec2(200, 57.5)
  expect ribbon.point(0, ribbon.offset(23)).length() < 15
}
