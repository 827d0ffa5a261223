// A visitor takes over from the demonstration, and the exhibit starts over for the next one.
part of world

pub fn World.take_over(edit self) {
  claim not @attendance.is_demonstrating() and @attendance.idle_ticks == 0

  @attendance.stop_demonstration()
  @touch()
}

// Somebody is still there. That alone doesn't stop the demonstration.
pub fn World.touch(edit self) {
  claim identical(self, World { ..old self, attendance: @attendance })
  claim @attendance.idle_ticks == 0
    and identical(@attendance.demonstration, old @attendance.demonstration)

  @attendance.touch()
}

pub fn World.start_over(edit self) {
  claim @history.changes.is_empty()

  self = World(@seed)
}
