// The trunks. Each is a dark sheath with its wires on top, so that they pass over and under each
// other.
import gpu
import graphics { RenderPass }
import shading { Rgb, Rgba, abs, black, fract, mix, smoothstep }
import ../bundle { Bundle }
import ../callers
import ../exchanges { Link }
import ../wire_states
import ../world { World }
import ./colors
import ./strands { Spot, Voice }

const segments = 24
const shadow_width = 7.0

type Kind = sheath | wire | vacancy

// A wire shows its `color`, and the pulses of a direct call if it has one.
data Line {
  kind: Kind,
  bundle: Bundle,
  offset: F32 = 0,
  color: Rgb = black,
  voice: Voice = Voice {},
  runs_backward: Bool = false,
}

pub fn draw(edit pass: RenderPass, world: World, links: [Link], pixel_size: F32) {
  (lines, camera) = (gpu.Buffer.of(lines_of(world, links)), pass.camera)
  pass.draw(
    :triangle_strip,
    strands.corner_count(segments),
    lines.size,
    :premultiplied,
    (corner, k) => {
      (line, along) = (lines.items()[k], strands.progress(corner, segments))
      across = strands.side(corner) * line.reach(along, pixel_size)
      at = line.bundle.point(along, line.offset) + line.bundle.sideways() * across
      (camera.project(at), Spot { along: along * line.bundle.length(), across })
    },
    (_, spot, k) => lines.items()[k].color_at(spot, pixel_size),
  )
}

fn lines_of(world: World, links: [Link]) -> List<Line> {
  now = world.experiment.now
  voices = Map.of(world.experiment.attempts, attempt => (attempt.id, Voice.of(attempt, now)))
  var lines = List<Line>()
  for link in links {
    bundle = world.bundle(link)
    lines.push(Line { kind: if bundle.wires < 0.5 { :vacancy } else { :sheath }, bundle })
    for wire, state in wire_states.of(world.experiment.yours.network, link) {
      plain = Line {
        kind: :wire,
        bundle,
        offset: bundle.offset(wire),
        color: colors.idle * (1 + bundle.opened),
      }

      lines.push(match state {
        :absent => continue
        :idle => plain
        :reserved => Line { ..plain, color: colors.reserved * 0.7 }
        :detour => Line { ..plain, color: colors.detour * mix(0.16, 0.7, bundle.opened) }
        :direct(id, from) => Line {
          ..plain,
          voice: voices[id],
          runs_backward: from != exchanges.ends(link).0,
        }
      })
    }
  }

  lines
}

// How far the line's triangles have to reach on each side of it.
fn Line.reach(self, along: F32, pixel_size: F32) -> F32 {
  if @kind != :sheath { return 1.5 + pixel_size * 1.2 }
  @bundle.half_width() * @bundle.spread(along) + shadow_width
}

fn Line.color_at(self, spot: Spot, pixel_size: F32) -> Rgba {
  match @kind {
    :sheath => @sheath_color(spot)
    :wire => @wire_color(spot, pixel_size)
    :vacancy => dashes(spot, pixel_size)
  }
}

fn Line.sheath_color(self, spot: Spot) -> Rgba {
  outside = abs(spot.across) - @bundle.half_width() * @bundle.spread(spot.along / @bundle.length())
  shadow = smoothstep(shadow_width, 0, outside) * 0.8
  colors.bakelite.opaque() * max(smoothstep(2, 0.5, outside) * 0.985, shadow)
}

fn Line.wire_color(self, spot: Spot, pixel_size: F32) -> Rgba {
  from_caller = if @runs_backward { @bundle.length() - spot.along } else { spot.along }
  light = @color.mix(@voice.light(colors.direct, from_caller), @voice.strength())
  radius = mix(0.55, 1.1, @bundle.opened)
  (light * strands.coverage(spot.across, radius, pixel_size)).with_alpha(0)
}

// A link that has no wires is pegged out with dashes.
fn dashes(spot: Spot, pixel_size: F32) -> Rgba {
  dash = smoothstep(0.3, 0.24, abs(fract(spot.along / 14) - 0.5))
  (colors.ivory * 0.7).opaque() * (dash * strands.coverage(spot.across, 1.1, pixel_size))
}

test "each direct call lights one wire, whose pulses start at the caller" {
  world = World(1)
  (from, to) = (each(0, 3, 6), each(1, 4))
  lit = lines_of(world, [exchanges.link_between(from, to)]).filter(line => line.voice.remaining > 0)
  starts = lit.map(line => if line.runs_backward { line.bundle.to } else { line.bundle.from })
  dialed = world.experiment.yours.network.calls.values()
    .filter(call => call.from == from and call.to == to)
  expect starts.count(start => start == world.map.place(from))
    == dialed.count(call => call.route is :direct(_))
}

test "in a rush, every direct call has a strand, even on a wire that's been taken out" {
  var world = World(1)
  world.set_demand(callers.rush)
  world.set_reserve(1)
  for _ in 0..10 * 60 { world.step() }
  world.add_wires(4, -9)
  world.add_wires(7, -16)
  for _ in 0..60 { world.step() }

  lit = lines_of(world, world.links_from_bottom()).count(line => line.voice.strength() > 0)
  expect lit == world.experiment.yours.network.calls.count((_, call) => call.route is :direct(_))
}
