// Until somebody touches it, the exhibit works its own controls and tells its story over and over.
import ./callers
import ./clock { Tick, ticks_a_second }
import ./exchanges { exchange_count }
import ./experiment { Experiment, missing_link, standard_size }

// The story begins once a cord has been pulled across the missing link.
const pull_starts = 15 * ticks_a_second
const pull_ends = 18 * ticks_a_second
const story_seconds = 150

pub type Demonstration { ticks: Tick = 0 }

pub fn Demonstration.new() -> Demonstration { Demonstration {} }

pub fn Demonstration.step(edit self, edit experiment: Experiment) {
  @ticks += 1
  if @ticks == pull_ends { experiment.add_wires(missing_link, standard_size) }
  if @ticks <= pull_ends or @ticks % ticks_a_second != 0 { return }

  second = (@ticks - pull_ends) / ticks_a_second
  match second % story_seconds {
    10 => experiment.set_demand(callers.rush)
    50 => experiment.set_reserve(3)
    90 => experiment.set_demand(callers.calm)
    115 => experiment.set_reserve(0)
    125 => experiment.break_news(second / story_seconds % exchange_count)
    else => {}
  }
}

// How far the cord has got, from 0 to 1, while it's being pulled.
pub fn Demonstration.pull(self) -> F32? {
  if not pull_starts <= @ticks < pull_ends { return none }
  F32(@ticks - pull_starts) / F32(pull_ends - pull_starts)
}
