// Steps the world and draws it, at each of the browser's frames.
import browser
import graphics
import ../layout { Layout }
import ../picture/painter { Painter }
import ../world { World }
import ./pacer { Pacer }

// It has no markup, and the world's time runs only while it's there. `on.abandoned` is called when
// the world has started over by itself.
pub view Player(edit world: World, canvas: HTMLCanvasElement, is_map_held: Bool, on.abandoned) {
  task play {
    var painter = Painter()
    var pacer = Pacer(await Window.next_frame())
    loop {
      frame = await Window.next_frame()
      had_visitor = not @world.attendance.is_demonstrating()
      for _ in 0..pacer.ticks_for(frame) {
        @world.step()
        if is_map_held { @world.touch() }
      }

      if had_visitor and @world.attendance.is_demonstrating() { on.abandoned() }
      graphics.resize_to_display(canvas)
      @world.map = Layout(F32(max(canvas.width, 1)) / F32(max(canvas.height, 1)))
      painter.draw(@world, canvas)
    }
  }
}
