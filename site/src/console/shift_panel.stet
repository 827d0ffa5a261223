// How a shift is going, and what the evening has in store.
import ../callers
import ../clock { Tick, ticks_a_second }
import ../drum
import ../evening
import ../exchanges
import ../network { Network }
import ../scrolling
import ../shift { Shift }

pub view ShiftPanel(working: Shift, lines: Network) {
  <section
    id="shift"
    class="shift"
    aria-label="Your shift"
    tabindex="-1"
    autofocus
    on.mount={scrolling.for_shift()}
  >
    <Timetable second={working.time / ticks_a_second}/>
    <dl>
      <RunningFigure label="Seconds left" count={working.seconds_left()}/>
      <RunningFigure label="On the drum" count={drum.spare(lines)}/>
      <RunningFigure label="Wires waiting" count={drum.waiting(lines)}/>
      <RunningFigure label="Turned away" count={working.score.yours} class="yours"/>
    </dl>
  </section>
}

view RunningFigure(label: Str, count: Int, ...div) {
  <div ...><dt>{label}</dt><dd>{count.with_commas()}</dd></div>
}

view Timetable(second: Int) {
  <div class="timetable" role="group" aria-label="Timetable">
    <Spell from={0} to={evening.rush_starts} class="calm">"{callers.calm} calls a second"</Spell>
    <Spell from={evening.rush_starts} to={evening.length} class="rush">
      "{callers.rush} calls a second"
    </Spell>
    <Spell from={evening.news_starts} to={evening.news_ends} class="news">
      "{exchanges.name(evening.harbor)} has news"
    </Spell>
    <div class="scale" aria-hidden="true">
      for time in [0, evening.news_starts, evening.rush_starts, evening.news_ends, evening.length] {
        <span style.left="{percent_at(time)}%">"{time / ticks_a_second} s"</span>
      }
    </div>
    <div
      class="now"
      role="img"
      aria-label="Now: second {second}"
      style.left="{percent_at(second * ticks_a_second)}%"
    ></div>
  </div>
}

view Spell(from: Tick, to: Tick, children: view(), ...p) {
  <p style.left="{percent_at(from)}%" style.width="{percent_at(to - from)}%" ...>
    children()
    <span class="sr-only">" from second {from / ticks_a_second} to {to / ticks_a_second}"</span>
  </p>
}

fn percent_at(time: Tick) -> F64 { 100.0 * F64(time) / F64(evening.length) }
