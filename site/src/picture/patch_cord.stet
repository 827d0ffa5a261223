// The cloth cord that a visitor pulls out of an exchange, with its brass plug.
import shading { Quad, Rgb, Rgba, Vec2, rgb, saturate, sin, smoothstep, sqrt, vec2 }
import ../world { World }
import ./colors

const piece_count = 40
const cloth = rgb(0.75, 0.1, 0.05)

// A length of cord or of plug. `braid` is how strongly the weave of the cloth shows.
pub data Piece { from: Vec2, to: Vec2, radius: F32, color: Rgb, braid: F32 = 0 }

pub fn pieces(world: World) -> List<Piece> {
  (start, tip) = world.pulled_cord() else return []
  back = (sag(start, tip, 0.9) - tip).normalize_or_zero()
  heel = tip + back * 46
  cord = List.filled_by(piece_count, k => Piece {
    from: sag(start, heel, F32(k) / piece_count),
    to: sag(start, heel, F32(k + 1) / piece_count),
    radius: 5,
    color: cloth,
    braid: 0.35,
  })

  cord + [
    Piece { from: heel, to: tip, radius: 3.5, color: colors.ivory * 2 },
    Piece { from: heel, to: tip + back * 22, radius: 8, color: colors.brass * 1.5 },
  ]
}

fn sag(from: Vec2, to: Vec2, along: F32) -> Vec2 {
  from.mix(to, along) + vec2(0, along * (1 - along) * (to - from).length() * 0.45)
}

pub fn Piece.quad(self) -> Quad { Quad.stroke(@from, @to, @radius + 2) }

// It's shaded as a tube, and has a dark outline.
pub fn Piece.color_at(self, point: Vec2) -> Rgba {
  heading = (@to - @from).normalize_or_zero()
  (along, across) = ((point - @from).dot(heading), heading.cross(point - @from))
  roundness = sqrt(saturate(1 - (across / @radius).powi(2)))
  weave = 1 + sin((along + across) * 1.1) * @braid
  beyond_end = max(-along, along - (@to - @from).length())
  (@color * (roundness.powi(3) * weave)).with_alpha(
    smoothstep(@radius + 2, @radius + 1, across.abs()) * smoothstep(2, 1, beyond_end)
  )
}
