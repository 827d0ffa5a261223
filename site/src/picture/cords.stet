// A detour is a slack cord. It follows its first trunk, loops behind the exchange in the middle,
// and follows its second.
import gpu
import graphics { RenderPass }
import math { pi, tau }
import shading { Rgba, Vec2, abs, direction, exp, fract, mix, saturate, sign, sin, smoothstep }
import ../callers
import ../exchanges { Link, link_between }
import ../layout { dial_radius }
import ../wire_states
import ../world { World }
import ./colors
import ./strands { Spot, Voice }

const segments = 110

// This share of the cord's segments goes to the loop, where it bends the most.
const loop_share = 0.14

data Cord { from: Vec2, via: Vec2, to: Vec2, voice: Voice, emphasis: F32 = 1 }

pub fn draw(edit pass: RenderPass, world: World, pixel_size: F32) {
  (cords, camera) = (gpu.Buffer.of(cords_of(world)), pass.camera)
  pass.draw(
    :triangle_strip,
    strands.corner_count(segments),
    cords.size,
    :premultiplied,
    (corner, k) => {
      (cord, along) = (cords.items()[k], strands.progress(corner, segments) * 2 - 1)
      heading = (cord.point(along + 0.004).at - cord.point(along - 0.004).at).normalize_or_zero()
      (here, across) = (cord.point(along), strands.side(corner) * (2.5 + pixel_size))
      (
        camera.project(here.at + heading.perpendicular() * across),
        Spot { along: here.distance, across },
      )
    },
    (_, spot, k) => cords.items()[k].color_at(spot, pixel_size),
  )
}

fn cords_of(world: World) -> List<Cord> {
  (map, calls) = (world.map, world.experiment.yours.network.calls)
  world.experiment.attempts.filter_map(attempt => {
    call = try calls.get(attempt.id)
    :detour(via, _, _) = call.route else return none
    voice = Voice.of(attempt, world.experiment.now)
    emphasis = emphasis_of(world, link_between(call.from, via), link_between(via, call.to))
    Cord {
      from: map.place(call.from),
      via: map.place(via),
      to: map.place(call.to),
      voice,
      emphasis,
    }
  })
}

// While a trunk is open, the cords that use it shine and the others fade.
fn emphasis_of(world: World, first: Link, second: Link) -> F32 {
  is_user = world.chosen == first or world.chosen == second
  mix(1, if is_user { 3 } else { 0.04 }, smoothstep(0.2, 1, world.animation.openings[world.chosen]))
}

// `distance` is roughly how much cord lies between the point and the middle of the loop.
data Point { at: Vec2, distance: F32 }

// `along` is -1 at the caller, 0 behind the exchange in the middle, and 1 at the far end. The cord
// is traced by its bearing and its distance from that middle exchange.
fn Cord.point(self, along: F32) -> Point {
  length = ((if along < 0 { @from } else { @to }) - @via).length()
  outward = saturate((abs(along) - loop_share) / (1 - loop_share)).powi(2)
  loop_radius = dial_radius + 4 + fract(@voice.pitch * 17) * 17
  radius = mix(loop_radius, length, outward)

  turned = @sweep() * smoothstep(-0.46, 0.46, along)
  bearing = direction(bearing_of(@from - @via) + turned)
  Point {
    at: @via + bearing * radius + bearing.perpendicular() * @slack(outward, sign(along), length),
    distance: sign(along) * (radius - loop_radius) + abs(turned) * loop_radius,
  }
}

// The angle from the first trunk to the second, the long way around.
fn Cord.sweep(self) -> F32 {
  (first, second) = (@from - @via, @to - @via)
  short_way = first.cross(second).atan2(first.dot(second))
  short_way - sign(short_way) * F32(tau)
}

// How far the cord has strayed from its trunk. It swings out when it's plugged in, and then sways.
fn Cord.slack(self, outward: F32, leg: F32, length: F32) -> F32 {
  phase = @voice.pitch * (200 + leg * 70)
  bow = sin(phase + @voice.age * 0.35)
  wave = sin(outward * (6 + length / 110) + phase * 1.7 + @voice.age * 0.9)
  loosened = 1 - exp(-@voice.age * 3)
  (bow * (18 + length * 0.05) + wave * 17) * sin(outward * F32(pi)) * loosened
}

fn bearing_of(offset: Vec2) -> F32 { offset.y.atan2(offset.x) }

// A dark edge keeps the cord's color clean where it crosses a bright trunk.
fn Cord.color_at(self, spot: Spot, pixel_size: F32) -> Rgba {
  light = @voice.light(colors.detour, spot.along) * strands.coverage(spot.across, 0.6, pixel_size)
  edge = strands.coverage(spot.across, 1.4, pixel_size)
  (light * @emphasis).with_alpha(edge * saturate(@emphasis)) * @voice.strength()
}

test "a cord runs from the caller, around the far side of an exchange, to the other end" {
  map = layout.Layout(1.3)
  (from, via, to) = (map.place(each(0, 4)), map.place(each(1, 3, 6)), map.place(each(2, 5)))
  cord = Cord { from, via, to, voice: Voice { age: 3, remaining: 3, pitch: 0.37 } }
  expect (cord.point(-1).at - from).length() < 0.1 and (cord.point(1).at - to).length() < 0.1

  behind = cord.point(0).at - via
  expect dial_radius < behind.length() < 2 * dial_radius
  expect behind.dot(from - via) < 0 and behind.dot(to - via) < 0
}

test "opening a trunk leaves one cord for each of its wires that a detour holds" {
  var world = World(1)
  link = link_between(each(0, 1, 3, 4, 6), 5)
  world.open(link)
  for _ in 0..60 { world.step() }
  states = wire_states.of(world.experiment.yours.network, link)
  expect cords_of(world).count(cord => cord.emphasis > 0.5)
    == states.count(state => state == :detour)
}

test "in a rush, every detour has one cord, from its caller and by way of its own exchange" {
  var world = World(1)
  world.set_demand(callers.rush)
  world.set_reserve(1)
  for _ in 0..10 * 60 { world.step() }

  var paths = cords_of(world).map(cord => [cord.from, cord.via, cord.to])
  expect paths.size > 10
  for _, call in world.experiment.yours.network.calls {
    :detour(via, _, _) = call.route else continue
    path = [world.map.place(call.from), world.map.place(via), world.map.place(call.to)]
    _ = paths.remove(paths.find(path) else panic("a detour has no cord"))
  }

  expect paths.is_empty()
}
