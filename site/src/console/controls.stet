// The switches that set how hard people call, and how their calls are routed.
import icons { Icon }
import ../callers { Demand }
import ../experiment { Experiment }

const largest_reserve = 8

pub view Controls(edit experiment: Experiment) {
  live demand = @experiment.demand
  live policy = @experiment.policy()
  live is_rushing = @demand >= callers.rush

  <section class="controls" aria-label="Controls">
    <button
      class="primary"
      on.click={@experiment.demand = if @is_rushing { callers.calm } else { callers.rush }}
    >
      <Icon name={if @is_rushing { icons.moon } else { icons.bell_ring }}/>
      if @is_rushing { "End the rush" } else { "Start a rush" }
    </button>
    <label class="slider">
      <span>"Callers"</span>
      <span class="setting">"{@demand} calls a second"</span>
      <input
        type="range"
        aria-label="Callers"
        min={callers.least_demand}
        max={callers.most_demand}
        value={edit @experiment.demand}
      />
    </label>
    <label class="slider reserve">
      <span>"Reserve for direct calls"</span>
      <span class="setting">"{@policy.reserve.with_noun("wire", "wires")} a link"</span>
      <input
        type="range"
        aria-label="Reserve for direct calls"
        min="0"
        max={largest_reserve}
        value={@policy.reserve}
        on.input={@experiment.set_reserve(value)}
      />
    </label>
    <label>
      <input
        type="checkbox"
        role="switch"
        checked={@policy.allows_detours}
        on.change={@experiment.allow_detours(checked)}
      />
      "Allow detours"
    </label>
  </section>
}
