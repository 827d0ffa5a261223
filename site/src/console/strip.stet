// The strip under the map: a piece of switchboard for one trunk, with a lamp for each wire.
import icons { Icon }
import ../exchanges { Link, link_count }
import ../wire_states { WireState }
import ../world { World }

table Lamp | class: Literal | meaning: Str {
  direct   | "direct"       | "direct"
  detour   | "detour"       | "on detours"
  reserved | "reserved"     | "in reserve"
  idle     | "idle"         | "idle"
  absent   | "absent"       | "not wired"
}

table lamp_for(state: WireState) -> Lamp {
  :direct(_, _) => :direct
  :detour       => :detour
  :reserved     => :reserved
  :idle         => :idle
  :absent       => :absent
}

pub view Strip(edit world: World) {
  live size = @world.experiment.size_of(@world.chosen)
  live lamps = wire_states.of(@world.experiment.yours.network, @world.chosen).map(lamp_for)

  fn add_wires(count: Int) {
    link = @world.chosen
    @world.add_wires(link, count)
  }

  <section class="strip" aria-label="The chosen trunk">
    <select aria-label="Trunk" value={@world.chosen} on.change={@world.open(value)}>
      for link in 0..link_count {
        <option value={link}>{title(link)}</option>
      }
    </select>
    <div class="field">
      <div class="lamps" aria-hidden="true">
        for wire, lamp in @lamps key wire {
          <i
            class={lamp.class}
            class.waiting={@world.shift is not none and wire >= @size and lamp != :absent}
          ></i>
        }
      </div>
      <ul class="key">
        for lamp in Lamp.all {
          if lamp == :absent { continue }
          <li><i class={lamp.class}></i>"{@lamps.count(other => other == lamp)} {lamp.meaning}"</li>
        }
      </ul>
    </div>
    <div class="stepper">
      <button
        class="icon"
        aria-label="Take out a wire"
        data-tip="Take out a wire"
        disabled={@size == 0}
        on.click={add_wires(-1)}
      >
        <Icon name={icons.minus}/>
      </button>
      <span class="size">{@size.with_noun("wire", "wires")}</span>
      <button
        class="icon"
        aria-label="Add a wire"
        data-tip="Add a wire"
        disabled={not @world.can_add_wire(@world.chosen)}
        on.click={add_wires(1)}
      >
        <Icon name={icons.plus}/>
      </button>
    </div>
    <button
      class="icon undo"
      aria-label="Undo"
      data-tip="Undo"
      data-tip-side="top"
      disabled={not @world.can_undo()}
      on.click={@world.undo()}
    >
      <Icon name={icons.undo_2}/>
    </button>
  </section>
}

fn title(link: Link) -> Text {
  (from, to) = exchanges.ends(link)
  "{exchanges.name(to)} – {exchanges.name(from)}"
}
