// The map: a canvas that the GPU draws, with the exchanges' names over it. It keeps the world's
// time.
import browser
import gpu
import graphics
import page
import shading { vec2 }
import ./clock
import ./exchanges { Exchange }
import ./layout { Layout }
import ./picture/painter { Painter }
import ./world { World }

const tick_ms = 1000.0 / F64(clock.ticks_a_second)

// A hidden tab gets no frames, and the world shouldn't race to catch up afterward.
const longest_frame_ms = 260.0

pub view Stage(edit world: World, on.abandoned) {
  var screen: HTMLCanvasElement? = none
  var has_gpu: Bool? = none
  var finger: Int? = none

  // Every pointer that's held down on the map, whether or not it's followed.
  var held = Set<Int>()
  live map = @world.map
  live countdown = @world.attendance.countdown()
  live is_over_something =
    @world.exchange_under_pointer() is not none or @world.link_under_pointer() is not none

  // A browser may take its GPU away, as after a long sleep, and then have none for a while.
  task find_gpu {
    loop {
      @has_gpu = await gpu.start()
      if @has_gpu == true {
        await gpu.lost()
        @has_gpu = none
      }

      await sleep(2s)
    }
  }

  task play {
    run while @has_gpu == true and @screen is some(canvas)

    var painter = Painter()
    var last_frame = await Window.next_frame(), unspent = tick_ms / 4.0
    loop {
      now = await Window.next_frame()
      unspent += min(now - last_frame, longest_frame_ms)
      last_frame = now
      had_visitor = not @world.attendance.is_demonstrating()
      while unspent >= tick_ms {
        @world.step()
        if not @held.is_empty() { @world.touch() }
        unspent -= tick_ms
      }

      if had_visitor and @world.attendance.is_demonstrating() { on.abandoned() }
      graphics.resize_to_display(canvas)
      @world.map = Layout(F32(max(canvas.width, 1)) / F32(max(canvas.height, 1)))
      painter.draw(@world, canvas)
    }
  }

  // While one finger is down, any others are ignored.
  fn is_followed(event: PointerEvent) -> Bool { @finger is none or @finger == event.id }

  fn follow(event: PointerEvent) {
    at = vec2(F32(event.x / max(event.width, 1.0)), F32(event.y / max(event.height, 1.0)))
    @world.point(at, named: name_under(event))
  }

  fn press(event: PointerEvent) {
    if event.button != 0 { return }
    @held.add(event.id)
    if not is_followed(event) { return }
    @finger = event.id
    follow(event)
    @world.press()
  }

  fn release(event: PointerEvent) {
    @held.swap_remove(event.id)
    if not is_followed(event) { return }
    @finger = none
    follow(event)
    @world.release()
  }

  fn withdraw(event: PointerEvent) {
    @held.swap_remove(event.id)
    if not is_followed(event) { return }
    @finger = none
    @world.withdraw()
  }

  <div class="stage">
    <canvas
      role="img"
      aria-label="Seven telephone exchanges on an island, joined by bundles of glowing wires."
      class.touchable={@is_over_something}
      on.mount={@screen = element}
      on.pointerdown={press(event)}
      on.pointermove={if is_followed(event) { follow(event) }}
      on.pointerup={release(event)}
      on.pointercancel={withdraw(event)}
      on.pointerleave={withdraw(event)}
    ></canvas>
    if @has_gpu == false {
      <p class="no-gpu" role="alert">"This exhibit needs a browser with WebGPU."</p>
    } else {
      // These buttons are for the keyboard. A pointer passes through to the map, which finds them.
      for town in 0..exchanges.exchange_count {
        at = @map.nameplate(town) * 100
        purpose = "Spread some news in {exchanges.name(town)}"
        <button
          id="nameplate-{town}"
          class="nameplate"
          aria-label={purpose}
          data-tip={purpose}
          disabled={@world.shift is not none}
          style.--across="{at.x}%"
          style.--down="{at.y}%"
          on.click={@world.break_news(town)}
        >
          // A test's browser turns text-transform off between looks, which would shrink the plate.
          {exchanges.name(town).upper_ascii()}
        </button>
      }
    }
    if @world.warns_of_empty_drum() { <p class="notice" role="alert">"The drum is empty"</p> }
    // A screen reader says the whole notice once, and after that only the seconds.
    if @countdown is some(seconds) {
      <p class="notice" role="alert" aria-atomic="false">
        "Starting over in "
        <strong>{seconds.with_noun("second", "seconds")}</strong>
        ". "
        <span>"Touch anything to carry on."</span>
      </p>
    }
  </div>
}

// The plates are measured, since the style sheet sizes them and keeps them on the map. Where two
// overlap, the later one is on top.
fn name_under(event: PointerEvent) -> Exchange? {
  for town in reverse 0..exchanges.exchange_count {
    plate = page.rect("#nameplate-{town}") else continue
    (x, y) = (event.client_x - plate.x, event.client_y - plate.y)
    if 0.0 <= x <= plate.width and 0.0 <= y <= plate.height { return town }
  }

  none
}
