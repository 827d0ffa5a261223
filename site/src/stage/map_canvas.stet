// The canvas that the map is drawn on. It tells the world what a mouse or a finger does there.
import shading { vec2 }
import ../world { World }
import ./nameplates { name_under }

// `held` has the id of every pointer that's held down on the map, whether or not it's followed.
pub view MapCanvas(edit world: World, edit held: Set<Int>, ...canvas) {
  // While this pointer is down, any others are ignored.
  var followed: Int? = none
  live is_over_something =
    @world.exchange_under_pointer() is not none or @world.link_under_pointer() is not none

  fn is_followed(event: PointerEvent) -> Bool { @followed is none or @followed == event.id }

  fn follow(event: PointerEvent) {
    at = vec2(F32(event.x / max(event.width, 1.0)), F32(event.y / max(event.height, 1.0)))
    @world.point(at, named: name_under(event))
  }

  fn press(event: PointerEvent) {
    if event.button != 0 { return }
    @held.add(event.id)
    if not is_followed(event) { return }
    @followed = event.id
    follow(event)
    @world.press()
  }

  fn release(event: PointerEvent) {
    @held.swap_remove(event.id)
    if not is_followed(event) { return }
    @followed = none
    follow(event)
    @world.release()
  }

  fn withdraw(event: PointerEvent) {
    @held.swap_remove(event.id)
    if not is_followed(event) { return }
    @followed = none
    @world.withdraw()
  }

  <canvas
    role="img"
    aria-label="Seven telephone exchanges on an island, joined by bundles of glowing wires."
    class.touchable={@is_over_something}
    on.pointerdown={press(event)}
    on.pointermove={if is_followed(event) { follow(event) }}
    on.pointerup={release(event)}
    on.pointercancel={withdraw(event)}
    on.pointerleave={withdraw(event)}
    ...
  ></canvas>
}
