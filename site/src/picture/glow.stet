// Bright things spill their light, as they would on film.
import graphics { Frame, Texture }
import shading { Rgb, Vec2, black, exp, transparent, vec2 }

// The glow is blurred at this height whatever the canvas's, so it always reaches as far.
const glow_height = 200

// Shows the scene on the canvas, with its glow.
pub fn develop(take frame: Frame, scene: Texture) {
  width = (glow_height * frame.width / frame.height).clamp(1, 2000)
  across = blur(edit frame, scene, width, vec2(0.5 / F32(width), 0.5 / glow_height))
  near = blur(edit frame, across, width, vec2(0.5 / F32(width), -0.5 / glow_height))
  wide = blur(edit frame, near, width, vec2(2 / F32(width), 0))
  far = blur(edit frame, wide, width, vec2(0, 2.0 / glow_height))

  frame.render_to_screen(black, (edit pass) => pass.fill(pixel => {
    light = pixel.sample(scene, pixel.uv)
      + pixel.sample(near, pixel.uv) * 0.14
      + pixel.sample(far, pixel.uv) * 0.1
    vignette = 1.15 - (pixel.uv - 0.5).length_squared() * 0.9
    film(light.rgb() * vignette)
  }))
}

fn blur(edit frame: Frame, source: Texture, width: graphics.Extent, stride: Vec2) -> Texture {
  frame.render_to_texture(width, glow_height, transparent, (edit pass) => pass.fill(pixel => {
    var sum = black, weights: F32 = 0
    for k in -6..=6 {
      weight = exp(-F32(k * k) / 16)
      sum += pixel.sample(source, pixel.uv + stride * F32(k)).rgb() * weight
      weights += weight
    }

    sum / weights
  }))
}

// Deepens the shadows, and lets bright colors fade gently toward white.
fn film(light: Rgb) -> Rgb { light.map(amount => max(1 - exp(-amount * 1.4), 0).pow(1.2)) }
