// Who is working the exhibit: its demonstration, or a visitor, who may have walked away.
import ./clock { Tick, ticks_a_second }
import ./demonstration { Demonstration }
import ./experiment { Experiment }

// A visitor who touches nothing for this long has gone.
const patience = 120 * ticks_a_second
const countdown_seconds = 10

pub type Attendance {
  pub readonly demonstration: Demonstration? = Demonstration(),
  // How long it is since the visitor's last touch.
  pub readonly idle_ticks: Tick = 0,
}
  // The wait for a touch always runs out, and only a visitor is waited for.
  claim 0 <= @idle_ticks < 120 * ticks_a_second and (@demonstration is none or @idle_ticks == 0)

pub fn Attendance.new() -> Attendance { Attendance {} }

pub fn Attendance.is_demonstrating(self) -> Bool { @demonstration is not none }

pub fn Attendance.stop_demonstration(edit self) { @demonstration = none }

pub fn Attendance.touch(edit self) {
  claim identical(self, Attendance { ..old self, idle_ticks: 0 })

  @idle_ticks = 0
}

// Whether the wait runs out at the next tick.
pub fn Attendance.is_running_out(self) -> Bool { @idle_ticks + 1 >= patience }

pub fn Attendance.step(edit self, edit running: Experiment) {
  proved require not @is_running_out()

  if edit @demonstration is some(playing) { playing.step(edit running) } else { @idle_ticks += 1 }
}

// How many seconds are left before the exhibit starts over, once that's near.
pub fn Attendance.countdown(self) -> Int? {
  spec ticks_left = 120 * ticks_a_second - @idle_ticks
  claim (result is not none) == (@demonstration is none and ticks_left <= 10 * ticks_a_second)
  claim if result is some(seconds) {
    (seconds - 1) * ticks_a_second < ticks_left <= seconds * ticks_a_second
  }

  left = (patience - @idle_ticks).ceil_div(ticks_a_second)
  if left <= countdown_seconds { left } else { none }
}
