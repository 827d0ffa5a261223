// A running count of the calls that a network has turned away.

// The share is taken over this many seconds, since any one second's is mostly luck.
pub const window_seconds = 15
pub const history_seconds = 120

data Second { dialed: Int = 0, blocked: Int = 0 }

// `history` has the share as it stood at the end of each second, oldest first.
pub type Tally {
  current: Second = Second {},
  window: List<Second> = [],
  pub readonly history: List<F64> = [],
}
  claim @window.size <= window_seconds and @history.size <= history_seconds

pub fn Tally.new() -> Tally { Tally {} }

pub fn Tally.record(edit self, is_connected: Bool) {
  @current.dialed += 1
  if not is_connected { @current.blocked += 1 }
}

pub fn Tally.end_second(edit self) {
  @window.push(replace(edit @current, Second {}))
  if @window.size > window_seconds { _ = @window.remove(0) }

  dialed = @window.sum(second => second.dialed)
  blocked = @window.sum(second => second.blocked)
  @history.push(100.0 * F64(blocked) / F64(max(dialed, 1)))
  if @history.size > history_seconds { _ = @history.remove(0) }
}

pub fn Tally.percent_blocked(self) -> F64 { @history.last() else 0.0 }

test "the share is of all the calls in the window, and old ones drop out" {
  var tally = Tally()
  tally.record(false)
  tally.end_second()
  for _ in 0..3 { tally.record(true) }
  for _ in 1..window_seconds { tally.end_second() }
  expect tally.history[0] == 100.0 and tally.percent_blocked() == 25.0

  tally.end_second()
  expect tally.percent_blocked() == 0.0
}

test "a long silence blocks nobody, and the history stops growing" {
  var tally = Tally()
  for _ in 0..500 { tally.end_second() }
  expect tally.history == List.filled(history_seconds, 0.0)
}
