// A visitor takes over from the demonstration, and the exhibit starts over for the next one.
part of world

pub fn World.take_over(edit self) {
  claim @attendance.demonstration is none and @attendance.idle_ticks == 0

  @attendance.stop_demonstration()
  @touch()
}

// Somebody is still there. That alone doesn't stop the demonstration.
pub fn World.touch(edit self) {
  claim identical(self, World { ..old self, attendance: @attendance })
  claim @attendance.idle_ticks == 0
    and identical(@attendance.demonstration, old @attendance.demonstration)

  @attendance.touch()
}

pub fn World.start_over(edit self) {
  claim @history.changes.is_empty()

  self = World(@seed)
}

// ## What a tick does, from the world `before` it

spec fn World.is_due_to_start_over(self) -> Bool {
  @attendance.demonstration is none and @attendance.idle_ticks + 1 == 120 * ticks_a_second
}

// After 120 seconds without a touch, nothing of the visitor's is left.
spec fn World.has_started_over_if_due(self, before: World) -> Bool {
  if before.is_due_to_start_over() {
    identical(self, World(before.seed)) and @attendance.demonstration is not none
  } else {
    @experiment.now == before.experiment.now + 1
  }
}

// Until then, a visitor's controls stay where they're put, apart from a shift's callers.
spec fn World.has_left_controls_alone(self, before: World) -> Bool {
  if before.attendance.demonstration is not none or before.is_due_to_start_over() { return true }
  @attendance.demonstration is none
    and @attendance.idle_ticks == before.attendance.idle_ticks + 1
    and @experiment.policy() == before.experiment.policy()
    and (before.shift is not none or @experiment.demand == before.experiment.demand)
    and @experiment.yours.has_wires_of(before.experiment.yours)
}
