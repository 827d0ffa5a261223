// The exhibit: a map of the network, and a console beside it.
import widgets/tooltips { Tooltips }
import ./console/controls { Controls }
import ./console/jack_field { JackField }
import ./console/placard { Placard }
import ./console/scoreboard { Scoreboard }
import ./stage { Stage }
import ./world { World }

var world = World(1)

view Page() {
  <main class="exhibit dark">
    <Stage world={edit @world}/>
    <JackField world={edit @world}/>
    <aside class="console">
      <hgroup>
        <p>"The Telephone Museum"</p>
        <h1>"All Lines Are Busy"</h1>
      </hgroup>
      <Placard topic={@world.guide.topic}/>
      <Controls experiment={edit @world.experiment}/>
      <Scoreboard experiment={@world.experiment}/>
    </aside>
    <Tooltips/>
  </main>
}
