// The island at night, engraved like an old map.
import graphics { Fragment, Texture }
import shading { Rgb, Vec2, abs, direction, exp, fract, noise, rgb, saturate, smoothstep, vec2 }
import ../exchanges { exchange_count }
import ../layout { Layout }

// It never changes, so it's drawn just once for each size of canvas.
pub fn engrave(map: Layout, width: graphics.Extent, height: graphics.Extent) -> Texture {
  graphics.create_texture_by_drawing(
    width,
    height,
    shading.transparent,
    (edit pass) => {
      pass.camera = map.camera()
      pass.fill(pixel => color_at(pixel, map))
    },
    sampler: graphics.Sampler { mipmaps: false },
  )
}

// In an overload, the engraving is lit as if by a warning lamp.
pub fn lit(color: Rgb, overload: F32) -> Rgb { color.mix(rgb(1.6, 0.14, 0.22) * color.b, overload) }

fn color_at(pixel: Fragment, map: Layout) -> Rgb {
  at = pixel.position_2d()
  height = elevation(at, map)
  slope = elevation(at + vec2(3, 3), map) - height
  contours = rule(pixel, height * 22)
  ripples = rule(pixel, abs(height).sqrt() * 16) * exp(-abs(height) * 9)
  grid = max(rule(pixel, at.x / 110), rule(pixel, at.y / 110))

  ground = rgb(0.008, 0.021, 0.022) * (0.5 + saturate(0.4 + slope * 45) + contours * 0.7)
  sea = rgb(0.003, 0.009, 0.022) * (1 + ripples * 4 + exp(-abs(height) * 12))
  shore = rgb(0.05, 0.09, 0.09) * contours * smoothstep(0.02, 0.01, abs(height))
  sea.mix(ground, smoothstep(-0.002, 0.002, height)) * (1 + grid * 0.45) + shore
}

// Sea level is 0.
fn elevation(at: Vec2, map: Layout) -> F32 {
  var hills: F32 = 0, weight: F32 = 0.5, point = at / 150 + vec2(7.3, 2.1)
  for _ in 0..5 {
    hills += (noise(point) - 0.5) * weight
    point = point.rotate(direction(0.6)) * 2.1
    weight *= 0.47
  }

  // The land is a ring around a lagoon, and rises under each town so that no house is at sea.
  var uplands: F32 = 0
  for town in 0..exchange_count {
    uplands += exp(-(at - map.place(town)).length_squared() / 12000)
  }

  from_ring = abs((at / map.size - 0.5).length() - 0.34)
  0.12 - from_ring * 1.1 + uplands * 0.26 + hills * 0.45
}

// A line, one pixel wide, wherever the value is a whole number.
fn rule(pixel: Fragment, value: F32) -> F32 {
  width = pixel.derivative(_ => value).length() + 0.00001
  smoothstep(width * 1.1, 0, abs(fract(value + 0.5) - 0.5))
}
