// How many callers hear the busy signal, in the visitor's network and in its twins.
import ../experiment { Contender, Experiment }
import ../tally { history_seconds }
import ./legend

const chart_width = 300.0
const chart_height = 110.0

pub view Scoreboard(experiment: Experiment) {
  live top = chart_top(Contender.all.flat_map(who => experiment.trial(who).tally.history))

  <section class="scoreboard">
    <div class="figures">
      <h2>"Calls turned away, last {tally.window_seconds} seconds"</h2>
      <dl>
        for who in Contender.all {
          <Figure who={who} percent={experiment.trial(who).tally.percent_blocked()}/>
        }
      </dl>
    </div>
    <div class="chart">
      <svg
        viewBox="0 0 {chart_width} {chart_height}"
        role="img"
        aria-label="Those three figures over the last two minutes"
      >
        for level in [@top, @top / 2] {
          y = height_of(F64(level), @top)
          <line x1="0" x2={chart_width} y1={y} y2={y}/>
          <text x="0" y={y + 11.0}>"{level}%"</text>
        }
        // Yours comes last, so that it's on top.
        for who in Contender.all.reversed() {
          <Line who={who} history={experiment.trial(who).tally.history} top={@top}/>
        }
      </svg>
      <p class="axis"><span>"Two minutes ago"</span><span>"Now"</span></p>
    </div>
  </section>
}

view Figure(who: Contender, percent: F64) {
  <div
    class={who.name}
    style.color={legend.color(who)}
    tabindex={if tip(who) is none { none } else { 0 }}
    data-tip={tip(who)}
  >
    <dt>{legend.label(who)}</dt>
    <dd>"{percent.to_fixed(0)}%"</dd>
  </div>
}

table tip(who: Contender) -> Str? {
  :yours       => none
  :generous    => "An unseen twin with your wires and your callers, and no reserve"
  :direct_only => "An unseen twin with your wires and your callers, and no detours"
}

view Line(who: Contender, history: [F64], top: Int) {
  <polyline class={who.name} style.color={legend.color(who)} points={trace_of(history, top)}/>
}

// The chart's scale goes up in steps of 20%, so that it seldom jumps.
fn chart_top(percents: [F64]) -> Int {
  20 * ((percents.max() else 0.0) / 20.0).ceil().to_int_clamped(1, 5)
}

fn height_of(percent: F64, top: Int) -> F64 { chart_height * (1.0 - percent / F64(top)) }

// The newest figure is at the right edge.
fn trace_of(history: [F64], top: Int) -> Text {
  List
    .filled_by(history.size, k => {
      x = chart_width * (1.0 - F64(history.size - 1 - k) / F64(history_seconds))
      "{x.to_fixed(1)},{height_of(history[k], top).to_fixed(1)}"
    })
    .join(" ")
}

expect chart_top([]) == 20 and chart_top([3.0, 20.5]) == 40 and chart_top([100.0]) == 100
expect trace_of([0.0, 10.0, 40.0], 40) == "295.0,110.0 297.5,82.5 300.0,0.0"
