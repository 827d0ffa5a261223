// Where things are on the map.
import shading { Camera2d, Vec2, sqrt, vec2 }
import ./exchanges { Exchange, exchange_count }

// The map stretches to fit the canvas, and keeps the area of a square with this side.
const side = 850.0

pub const dial_radius = 31.0

// These run from (0, 0) to (1, 1) across the canvas. In a ring of seven, no three links cross at
// one point.
const places: [Vec2; exchange_count] = [
  vec2(0.48, 0.115), vec2(0.8, 0.23), vec2(0.905, 0.58), vec2(0.69, 0.87),
  vec2(0.32, 0.88), vec2(0.095, 0.6), vec2(0.17, 0.25),
]

pub data Layout { size: Vec2 }

// `aspect` is the canvas's width over its height.
pub fn Layout.new(aspect: F32) -> Layout {
  Layout { size: vec2(side * sqrt(aspect), side / sqrt(aspect)) }
}

pub fn Layout.camera(self) -> Camera2d { Camera2d { top_left: Vec2.zero(), size: @size } }

pub fn Layout.place(self, exchange: Exchange) -> Vec2 { places[exchange] * @size }

// The exchange whose dial is at this point, or else the one whose name is there, or else one whose
// dial is near enough for a finger.
pub fn Layout.exchange_at(self, point: Vec2, named: Exchange?) -> Exchange? {
  reach: F32 = if named is none { dial_radius * 1.7 } else { dial_radius }
  dial = places.find_where(place => (place * @size - point).length() < reach) else return named
  Exchange.of(dial)
}

// The middle of an exchange's nameplate, from (0, 0) to (1, 1).
pub fn Layout.nameplate(self, exchange: Exchange) -> Vec2 {
  place = places[exchange]
  gap = (dial_radius + 32) / @size.y
  vec2(0.5 + (place.x - 0.5) * 1.05, if place.y < 0.5 { place.y - gap } else { place.y + gap })
}
