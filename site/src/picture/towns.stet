// Each exchange is a rotary dial, among the lit windows of its town.
import math { tau }
import shading {
  Quad, Rgb, Rgba, Vec2, abs, direction, exp, fract, random, rgb, round, saturate, smoothstep, vec2,
}
import ../clock
import ../exchanges { Exchange, exchange_count }
import ../experiment { Experiment }
import ../layout { Layout, dial_radius }
import ./colors

// `alarm` lights the busy lamp, from 0 to 1. `turn` is the finger wheel's angle.
pub data Dial { at: Vec2, alarm: F32, turn: F32 }

pub fn dials(experiment: Experiment, map: Layout) -> List<Dial> {
  var found = List.filled_by(exchange_count, town => Dial {
    at: map.place(town),
    alarm: 0,
    turn: wheel_angle(experiment, town),
  })

  for attempt in experiment.attempts {
    if experiment.yours.network.calls.has(attempt.id) { continue }
    found[attempt.from].alarm = smoothstep(1.2, 0.2, clock.seconds(experiment.now - attempt.starts))
  }

  found
}

// A finger winds the wheel to a digit, and it runs back at a steady speed.
fn wheel_angle(experiment: Experiment, town: Exchange) -> F32 {
  period = if experiment.has_news(town) { 50 } else { 170 + town * 17 }
  progress = F32(experiment.now % period) / F32(period)
  digit = random(experiment.now / period * exchange_count + town)
  (1 + digit * 3.5) * min(smoothstep(0, 0.25, progress), saturate((0.75 - progress) / 0.45))
}

pub fn Dial.quad(self) -> Quad { Quad.square(@at, dial_radius * 1.4) }

// The color is premultiplied, and has a shadow around it. `pixel_size` is in the map's units.
pub fn Dial.color_at(self, point: Vec2, pixel_size: F32) -> Rgba {
  at = (point - @at) / dial_radius
  (radius, blur) = (at.length(), pixel_size / dial_radius)
  facing = at.normalize_or_zero().dot(vec2(-0.6, -0.8))
  metal = colors.brass * (0.5 + facing * 0.2 + facing.powi(8) * 0.7)

  color = metal
    .mix(colors.bakelite, within(radius, 0.93, blur))
    .mix(@wheel(at, metal, blur), within(radius, 0.87, blur))
    .mix(colors.bakelite, within(radius, 0.41, blur))
    .mix(@lamp(at), within(radius, 0.34, blur))
  cover = within(radius, 1, blur)
  (color * cover).with_alpha(max(cover, smoothstep(1.4, 0.9, radius) * 0.8))
}

// There's room for twelve finger holes, and two are left out.
fn Dial.wheel(self, at: Vec2, metal: Rgb, blur: F32) -> Rgb {
  turned = at.rotate(direction(-@turn))
  slot = round(turned.y.atan2(turned.x) / F32(tau) * 12)
  if 0.5 < slot < 2.5 { return metal }
  from_hole = (turned - direction(slot / 12 * F32(tau)) * 0.645).length()
  metal
    .mix(colors.bakelite, within(from_hole, 0.14, blur))
    .mix(colors.ivory * 0.6, within(from_hole, 0.035, blur))
}

fn Dial.lamp(self, at: Vec2) -> Rgb {
  filament = exp(-at.length_squared() * 16)
  glint = exp(-(at + vec2(0.1, 0.13)).length_squared() * 260)
  (colors.direct * (0.03 + filament * 0.6)).mix(colors.blocked * (1 + filament * 7), @alarm)
    + colors.ivory * glint
}

fn within(distance: F32, edge: F32, blur: F32) -> F32 {
  smoothstep(edge + blur * 0.7, edge - blur * 0.7, distance)
}

pub data House { at: Vec2, light: F32 }

const houses_a_town = 170
const street_gap = 5.5

// The more people are on the telephone, the farther out a town's windows are lit.
pub fn houses(experiment: Experiment, map: Layout) -> List<House> {
  var found = List<House>()
  for town in 0..exchange_count {
    talking = F32(experiment.attempts.count(call => call.from == town or call.to == town))
    for k in 0..houses_a_town {
      seed = town * houses_a_town + k
      is_awake = smoothstep(-15, 15, talking * 1.3 - F32(k))
      light = (0.07 + is_awake) * (0.25 + random(seed + 5000))
      found.push(House { at: map.place(town) + lot(town, k), light })
    }
  }

  found
}

// Houses stand on a grid of streets, which is turned differently in each town.
fn lot(town: Exchange, house: Int) -> Vec2 {
  distance = dial_radius + 10 + F32(house) * 0.2 + (F32(house) / 28).powi(2)
  scattered = direction(random(town * houses_a_town + house) * F32(tau)) * distance
  ((scattered / street_gap).map(round) * street_gap).rotate(direction(F32(town)))
}

pub fn House.quad(self) -> Quad { Quad.square(@at, 6) }

pub fn House.color_at(self, point: Vec2) -> Rgba {
  distance = (point - @at).length()
  glow = smoothstep(1.7, 0.4, distance) * 0.6 + smoothstep(6, 0, distance) * 0.025
  rgb(1, 0.72, 0.4).with_alpha(glow * @light)
}
