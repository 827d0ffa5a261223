// The light around an exchange: a ring where a cord can go, and ripples where there's news.
import shading { Quad, Rgba, Vec2, exp, fract, smoothstep }
import ../clock { ticks_a_second }
import ../exchanges { exchange_count }
import ../layout { dial_radius }
import ../world { World }
import ./colors

const reach = 125.0

// `ring` and `ripples` are brightnesses, and `phase` goes from 0 to 1 once a second.
pub data Halo { at: Vec2, ring: F32, ripples: F32, phase: F32 }

pub fn of(world: World) -> List<Halo> {
  phase = clock.seconds(world.experiment.now % ticks_a_second)
  invitation: F32 = if world.pulled_cord() is not none { 0.5 } else { 0 }
  List
    .filled_by(exchange_count, town => Halo {
      at: world.map.place(town),
      ring: if world.exchange_under_pointer() == town { 3 } else { invitation },
      ripples: if world.experiment.has_news(town) { 2 } else { 0 },
      phase,
    })
    .filter(halo => halo.ring + halo.ripples > 0)
}

pub fn Halo.quad(self) -> Quad { Quad.square(@at, reach) }

pub fn Halo.color_at(self, point: Vec2) -> Rgba {
  distance = (point - @at).length()
  ring = exp(-((distance - dial_radius - 5) / 1.8).powi(2))
  ripple = exp(-((fract(distance / 34 - @phase) - 0.5) * 18).powi(2))
  fading = smoothstep(dial_radius, dial_radius + 8, distance) * smoothstep(reach, 0, distance)
  colors.ivory.with_alpha(ring * @ring + ripple * fading * @ripples)
}
