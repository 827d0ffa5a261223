// The map: a canvas that the GPU draws, with the exchanges' names and any notice over it.
import browser
import ../world { World }
import ./gpu_search { gpu_search }
import ./map_canvas { MapCanvas }
import ./nameplates { Nameplates }
import ./notices { Notices }
import ./player { Player }

pub view Stage(edit world: World, on.abandoned) {
  var screen: HTMLCanvasElement? = none
  var held = Set<Int>()
  live gpu = gpu_search()

  <div class="stage">
    <MapCanvas world={edit @world} held={edit @held} on.mount={@screen = element}/>
    if @gpu.status == :found and @screen is some(canvas) {
      <Player
        world={edit @world}
        canvas={canvas}
        is_map_held={not @held.is_empty()}
        on.abandoned={on.abandoned()}
      />
    }
    if @gpu.status == :missing {
      <p class="no-gpu" role="alert">"This exhibit needs a browser with WebGPU."</p>
    } else {
      <Nameplates
        map={@world.map}
        are_locked={@world.shift is not none}
        on.press={@world.break_news(value)}
      />
    }
    <Notices
      warns_of_empty_drum={@world.warns_of_empty_drum()}
      countdown={@world.attendance.countdown()}
    />
  </div>
}
