// A call that's turned away is a red spark, which starts down its trunk and bursts.
import shading { Quad, Rgba, Vec2, abs, exp, saturate, smoothstep }
import ../callers
import ../clock
import ../exchanges { Exchange }
import ../experiment
import ../layout { dial_radius }
import ../world { World }
import ./colors

const flight_seconds = 0.25
const burst_seconds = 1.45
const burst_radius = 19.0

// It flies from `start` to `end`, and `age` is in seconds.
pub data Spark { start: Vec2, end: Vec2, age: F32 }

pub fn of(world: World) -> List<Spark> {
  calls = world.experiment.yours.network.calls
  world.experiment.attempts.filter_map(attempt => {
    age = clock.seconds(world.experiment.now - attempt.starts)
    if calls.has(attempt.id) or age > flight_seconds + burst_seconds { return none }
    start = world.map.place(attempt.from)
    heading = (world.map.place(attempt.to) - start).normalize_or_zero()
    Spark {
      start,
      end: start + heading * (dial_radius + 45 + shading.random(attempt.id) * 80),
      age,
    }
  })
}

fn Spark.at(self) -> Vec2 { @start.mix(@end, saturate(@age / flight_seconds)) }

pub fn Spark.quad(self) -> Quad { Quad.square(@at(), burst_radius * 1.5) }

// It's a cross in a spreading ring, on a dark disc that hides the wires.
pub fn Spark.color_at(self, point: Vec2) -> Rgba {
  burst = saturate((@age - flight_seconds) / burst_seconds)
  radius = burst_radius * (1 - 0.8 * exp(-burst * 7))
  at = (point - @at()).abs()
  ring = exp(-((at.length() - radius) / 1.3).powi(2)) * (1 - burst)
  cross = smoothstep(2.8, 1.2, abs(at.x - at.y)) * smoothstep(0.6, 0.5, at.length() / radius)
  disc = smoothstep(radius * 1.4, radius * 0.8, at.length())
  (colors.blocked * (ring * 3 + cross * 4 + disc * 0.04)).with_alpha(disc * 0.96)
    * smoothstep(1, 0.55, burst)
}

test "sparks fly only for the calls that are turned away" {
  var world = World(1)
  expect of(world).is_empty()

  world.allow_detours(false)
  world.set_demand(callers.least_demand)
  while of(world).is_empty() { world.step() }
  refused = world.experiment.attempts.last() else panic("nobody has dialed")
  (spark, to) = (of(world)[0], world.map.place(refused.to))
  expect exchanges.link_between(refused.from, refused.to) == experiment.missing_link
  expect spark.start == world.map.place(refused.from)
  expect (spark.end - to).length() < (spark.start - to).length() - 70
}
