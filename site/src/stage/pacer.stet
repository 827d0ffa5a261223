// Turns the browser's frames, which come at any rate, into the world's ticks.
import ../clock

const tick_ms = 1000.0 / F64(clock.ticks_a_second)

// A hidden tab gets no frames, and the world shouldn't race to catch up afterward.
const longest_frame_ms = 260.0

// Times are in milliseconds.
pub type Pacer { last_frame: F64, unspent: F64 = tick_ms / 4.0 }

pub fn Pacer.new(first_frame: F64) -> Pacer { Pacer { last_frame: first_frame } }

// How many ticks have fallen due since the last frame.
pub fn Pacer.ticks_for(edit self, frame: F64) -> Int {
  @unspent += min(frame - @last_frame, longest_frame_ms)
  @last_frame = frame
  var ticks = 0
  while @unspent >= tick_ms {
    @unspent -= tick_ms
    ticks += 1
  }

  ticks
}

test "a second has 60 ticks at any frame rate, and a long gap has only a quarter of a second's" {
  rate = each(4, 30, 60, 144)
  var pacer = Pacer(0.0), ticks = 0
  for frame in 1..=rate { ticks += pacer.ticks_for(1000.0 * F64(frame) / F64(rate)) }
  expect ticks == 60 and pacer.ticks_for(300_000.0) == 15
}
