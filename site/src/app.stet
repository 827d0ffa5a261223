// The exhibit: a map of the network, and a console beside it.
import browser
import widgets/tooltips { Tooltips }
import ./console/card { Card }
import ./console/controls { Controls }
import ./console/placard { Placard }
import ./console/scoreboard { Scoreboard }
import ./console/shift_panel { ShiftPanel }
import ./console/strip { Strip }
import ./double_press { OnceButton }
import ./scrolling
import ./stage/stage { Stage }
import ./world { World }

var world = World(1)

// This click mustn't reach the page, where it would stop the new world's demonstration.
fn start_over(event: PointerEvent) {
  event.stop_propagation()
  @world.start_over()
  scrolling.for_next_visitor()
}

// The window hears these first, so they count even outside the exhibit, or if a tip swallows one.
task hear_touches {
  window.on_pointerdown(_ => @world.touch(), capture: true)
  window.on_keydown(_ => @world.touch(), capture: true)
}

// The world has started over by itself, and this is what the browser still has of the visitor's.
fn tidy_up() {
  if document.active_element is some(focused) { focused.blur() }
  if document.get_selection() is some(selection) { selection.remove_all_ranges() }
  scrolling.for_next_visitor()
}

fn close_card() {
  @world.close_card()
  Window.focus("shift-button")
}

// Working anything in the exhibit stops the demonstration.
view Page() {
  <div
    class="dark"
    role="presentation"
    on.pointerdown={@world.take_over()}
    on.click={@world.take_over()}
    on.input={@world.take_over()}
  >
    <Exhibit/>
  </div>
}

view Exhibit() {
  <main class="exhibit">
    <Stage world={edit @world} on.abandoned={tidy_up()}/>
    <Strip world={edit @world}/>
    <aside id="console" class="console">
      <hgroup>
        <p>"The Telephone Museum"</p>
        <h1>"All Lines Are Busy"</h1>
      </hgroup>
      <Placard said={@world.guide.remark} advice={@world.advice()}/>
      if @world.shift is some(working) {
        <ShiftPanel working={working} lines={@world.experiment.yours.network}/>
      }
      if @world.results.card is some(earned) and @world.results.best is some(best) {
        <Card
          score={earned}
          best={best}
          on.try_again={@world.start_shift()}
          on.close={close_card()}
        />
      }
      <Controls world={edit @world}/>
      <Scoreboard experiment={@world.experiment}/>
      <footer>
        <p class="hint">
          if @world.attendance.is_demonstrating() {
            "Left alone, the exhibit plays by itself. Touch anything to take over."
          } else if @world.shift is not none {
            "Turn away as few calls as you can. A wire that you take out goes back on the drum."
          } else {
            "Drag between exchanges to add wires. Tap one to spread some news."
          }
        </p>
        <OnceButton class="small" on.press={start_over(value)}>"Start over"</OnceButton>
      </footer>
    </aside>
    <Tooltips/>
  </main>
}
