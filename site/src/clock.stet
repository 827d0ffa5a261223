// The world's time is a count of ticks, so that it's as exact after a month as after a minute.

pub const ticks_a_second = 60

pub type Tick = Int

pub fn seconds(ticks: Tick) -> F32 { F32(ticks) / F32(ticks_a_second) }
