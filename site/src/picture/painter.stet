// Draws the world, from the ground up.
import browser
import gpu
import graphics { Frame, RenderPass, Texture }
import shading
import ../world { World }
import ./cables
import ./cords
import ./glow
import ./halos
import ./land
import ./patch_cord
import ./sparks
import ./towns

// This is all that's kept on the GPU, so the world outlives the loss of one.
pub type Painter { engraving: Texture? = none }

pub fn Painter.new() -> Painter { Painter {} }

pub fn Painter.draw(edit self, world: World, canvas: HTMLCanvasElement) {
  var frame = Frame.new(canvas)
  (width, height) = (frame.width, frame.height)
  engraving = match @engraving {
    some(kept) if kept.width == width and kept.height == height => kept
    else => land.engrave(world.map, width, height)
  }

  @engraving = engraving
  pixel_size = world.map.size.y / F32(height)
  scene = frame.render_to_texture(width, height, shading.transparent, (edit pass) => {
    pass.camera = world.map.camera()
    pass.fill(pixel => land.lit(pixel.sample(engraving, pixel.uv).rgb(), world.animation.overload))
    draw_houses(edit pass, world)
    draw_network(edit pass, world, pixel_size)
    draw_sparks(edit pass, world)
    draw_dials(edit pass, world, pixel_size)
    draw_halos(edit pass, world)
    draw_patch_cord(edit pass, world)
  })

  glow.develop(frame, scene)
}

fn draw_houses(edit pass: RenderPass, world: World) {
  pass.draw_quads(
    gpu.Buffer.of(towns.houses(world.experiment, world.map)),
    :add,
    house => house.quad(),
    (pixel, house) => house.color_at(pixel.position_2d()),
  )
}

fn draw_network(edit pass: RenderPass, world: World, pixel_size: F32) {
  links = world.links_from_bottom()
  cables.draw(
    edit pass,
    world,
    links.filter(link => not world.animation.is_lifted(link)),
    pixel_size,
  )
  cords.draw(edit pass, world, pixel_size)
  cables.draw(edit pass, world, links.filter(link => world.animation.is_lifted(link)), pixel_size)
}

fn draw_sparks(edit pass: RenderPass, world: World) {
  pass.draw_quads(
    gpu.Buffer.of(sparks.of(world)),
    :premultiplied,
    spark => spark.quad(),
    (pixel, spark) => spark.color_at(pixel.position_2d()),
  )
}

fn draw_dials(edit pass: RenderPass, world: World, pixel_size: F32) {
  pass.draw_quads(
    gpu.Buffer.of(towns.dials(world.experiment, world.map)),
    :premultiplied,
    dial => dial.quad(),
    (pixel, dial) => dial.color_at(pixel.position_2d(), pixel_size),
  )
}

fn draw_halos(edit pass: RenderPass, world: World) {
  pass.draw_quads(
    gpu.Buffer.of(halos.of(world)),
    :add,
    halo => halo.quad(),
    (pixel, halo) => halo.color_at(pixel.position_2d()),
  )
}

fn draw_patch_cord(edit pass: RenderPass, world: World) {
  pass.draw_quads(
    gpu.Buffer.of(patch_cord.pieces(world)),
    :alpha,
    piece => piece.quad(),
    (pixel, piece) => piece.color_at(pixel.position_2d()),
  )
}
