// What the callers do in a shift. Times are counted from its start.
import ./callers { Demand }
import ./clock { Tick, ticks_a_second }
import ./exchanges { Exchange }

pub const length: Tick = 90 * ticks_a_second
pub const rush_starts: Tick = 45 * ticks_a_second
pub const news_starts: Tick = 15 * ticks_a_second
pub const news_ends: Tick = 60 * ticks_a_second

pub const harbor: Exchange = 3

pub fn demand_at(time: Tick) -> Demand {
  if time < rush_starts { callers.calm } else { callers.rush }
}

expect exchanges.name(harbor) == "Harbor"
