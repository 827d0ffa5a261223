// The switches that set how hard people call, and how their calls are routed.
import icons { Icon }
import ../callers
import ../double_press { OnceButton }
import ../world { World }

const largest_reserve = 8

pub view Controls(edit world: World) {
  live demand = @world.experiment.demand
  live policy = @world.experiment.policy()
  live is_rushing = @demand >= callers.rush
  live is_working = @world.shift is not none

  <section class="controls" aria-label="Controls">
    <div class="buttons">
      <OnceButton
        class="primary"
        disabled={@is_working}
        on.press={@world.set_demand(if @is_rushing { callers.calm } else { callers.rush })}
      >
        <Icon name={if @is_rushing { icons.moon } else { icons.bell_ring }}/>
        if @is_rushing { "End the rush" } else { "Start a rush" }
      </OnceButton>
      <OnceButton
        id="shift-button"
        on.press={if @is_working { @world.leave_shift() } else { @world.start_shift() }}
      >
        <Icon name={if @is_working { icons.door_open } else { icons.headset }}/>
        if @is_working { "Leave the shift" } else { "Work a shift" }
      </OnceButton>
    </div>
    <label class="slider">
      <span>"Callers"</span>
      <span class="setting">"{@demand} calls a second"</span>
      <input
        type="range"
        aria-label="Callers"
        min={callers.least_demand}
        max={callers.most_demand}
        disabled={@is_working}
        value={@demand}
        on.input={@world.set_demand(value)}
      />
    </label>
    <label class="slider reserve">
      <span>"Reserve for direct calls"</span>
      <span class="setting">"{@policy.reserve.with_noun("wire", "wires")} a link"</span>
      <input
        type="range"
        aria-label="Reserve for direct calls"
        min="0"
        max={largest_reserve}
        value={@policy.reserve}
        on.input={@world.set_reserve(value)}
      />
    </label>
    <label>
      <input
        type="checkbox"
        role="switch"
        checked={@policy.allows_detours}
        on.change={@world.allow_detours(checked)}
      />
      "Allow detours"
    </label>
  </section>
}
