// Adding wires and taking them out, by a drag or by the strip's buttons, and undoing that.
part of world

// A drag adds this many wires to a trunk that has some.
const extra_wires = 4

// "The drum is empty" stays up this long after a drag that found it so.
const warning_ticks = 3 * ticks_a_second

// How many of the wires that are wanted for a trunk can be had. In a shift they come off the drum,
// and otherwise they're free. A negative count takes wires out, and that's never held up.
fn World.supply(self, link: Link, wanted: Int) -> Int {
  if @shift is not none and wanted > 0 {
    return drum.supply(@experiment.yours.network, link, wanted)
  }

  min(wanted, most_wires - @experiment.size_of(link))
}

pub fn World.can_add_wire(self, link: Link) -> Bool {
  spec lines = @experiment.yours.network
  spec size = @experiment.size_of(link)
  claim result
    == (size < 24
      and (@shift is none or drum.spare(lines) > 0 or lines.trunks[link].holders[size] is not none))

  @supply(link, 1) == 1
}

// A negative count takes wires out. In a shift, it adds only as many as can be had. Whatever it
// does is one change.
pub fn World.add_wires(edit self, link: Link, count: Int) {
  spec before = (old @experiment).yours.network
  spec asked = max(0, min(before.trunks[link].size + count, 24))
  claim @experiment.size_of(link) == asked
    or (@shift is not none
      and before.trunks[link].size <= @experiment.size_of(link) < asked
      and not @can_add_wire(link))
  claim @is_at_most_one_change_from(old self)

  size_before = @experiment.size_of(link)
  granted = @supply(link, count)
  @experiment.add_wires(link, granted)
  proof drum.follows_resizing(before, @experiment.yours.network, link)
  if @experiment.size_of(link) == size_before { return }

  // The demonstration mustn't patch a trunk between a change and its undoing.
  @attendance.stop_demonstration()
  @history.record(Change { link, size_before })
}

// This is what a drag does. It lays a whole trunk where there's none, and otherwise adds a few
// wires.
fn World.patch(edit self, link: Link) {
  claim @experiment.size_of(link) > (old @experiment).size_of(link)
    or not (old self).can_add_wire(link)
  claim every other: Link {
    other == link or @experiment.size_of(other) == (old @experiment).size_of(other)
  }

  claim @is_at_most_one_change_from(old self)

  if @is_drum_empty() and not @can_add_wire(link) {
    @warns_until = @experiment.now + warning_ticks
    return
  }

  @add_wires(link, if @experiment.size_of(link) == 0 { standard_size } else { extra_wires })
  @show_resized(link)
}

fn World.is_drum_empty(self) -> Bool {
  @shift is not none and drum.spare(@experiment.yours.network) == 0
}

pub fn World.warns_of_empty_drum(self) -> Bool {
  @experiment.now < @warns_until and @is_drum_empty()
}

// ## Undo

// The size that a trunk would have after this many presses of Undo.
spec fn World.size_after_undoing(self, presses: Int, link: Link) -> Int {
  @history.changes[..presses].last_where(change => change.link == link)?.size_before
    else @experiment.size_of(link)
}

// If any trunk's size differs, one press goes back to the earlier sizes, and each further press
// does what the one before it would have done. Otherwise Undo has just what it had.
spec fn World.is_at_most_one_change_from(self, earlier: World) -> Bool {
  if @experiment.yours.has_wires_of(earlier.experiment.yours) {
    @history.changes == earlier.history.changes
  } else {
    @history.changes.size == min(earlier.history.changes.size + 1, 20)
      and every presses in 0..@history.changes.size {
        every link: Link {
          @size_after_undoing(presses + 1, link) == earlier.size_after_undoing(presses, link)
        }
      }
  }
}

// In a shift, a wire that was taken out may have been laid elsewhere, and have a call to finish
// there. Then the change has to wait, since the drum can't go below 0.
pub fn World.can_undo(self) -> Bool {
  spec lines = @experiment.yours.network
  claim result
    == (@history.changes.first() is some(change)
      and (@shift is none
        or change.size_before <= lines.trunks[change.link].size
        or drum.cost(lines.trunks[change.link], change.size_before - lines.trunks[change.link].size)
          <= drum.spare(lines)))

  latest = @history.changes.first() else return false
  wanted = latest.size_before - @experiment.size_of(latest.link)
  @supply(latest.link, wanted) == wanted
}

pub fn World.undo(edit self) {
  spec before = old self

  // It takes back all of the latest change or does nothing, and resizes no other trunk.
  claim if before.can_undo() {
    latest = before.history.changes[0]
    @history.changes == before.history.changes[1..]
      and @chosen == latest.link
      and every link: Link {
        @experiment.size_of(link)
          == if link == latest.link { latest.size_before } else { before.experiment.size_of(link) }
      }
  } else {
    identical(self, before)
  }

  // Pressing on leads back through the very sizes that the trunks had.
  claim if before.can_undo() {
    every presses in 0..=@history.changes.size {
      every link: Link {
        @size_after_undoing(presses, link) == before.size_after_undoing(presses + 1, link)
      }
    }
  }

  // It alters no other control, and turns back neither the clock nor a figure.
  claim @experiment.policy() == before.experiment.policy()
  claim experiment.have_same_callers(@experiment, before.experiment)
  claim identical(@experiment.yours.tally, before.experiment.yours.tally)
    and identical(@experiment.generous.tally, before.experiment.generous.tally)
    and identical(@experiment.direct_only.tally, before.experiment.direct_only.tally)

  if not @can_undo() { return }
  Change { link, size_before } = @history.take_latest()
  @experiment.add_wires(link, size_before - @experiment.size_of(link))
  proof drum.follows_resizing(before.experiment.yours.network, @experiment.yours.network, link)
  @show_resized(link)
}

// ## What a tick does, from the world `before` it

// Until the exhibit starts over, neither time nor the end of a shift adds a change or forgets one.
spec fn World.has_kept_changes(self, before: World) -> Bool {
  if before.is_due_to_start_over() {
    @history.changes.is_empty()
  } else {
    @history.changes == before.history.changes
  }
}
