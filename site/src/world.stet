// The experiment as it's laid out on the map, and what a visitor's hand does to it.
import shading { Vec2, smoothstep }
import ./advice { Advice }
import ./animation { Animation }
import ./bundle { Bundle }
import ./callers { Demand }
import ./clock { Tick, ticks_a_second }
import ./demonstration { Demonstration }
import ./drum
import ./exchanges { Exchange, Link, link_count }
import ./experiment { Experiment, missing_link }
import ./guide { Guide }
import ./hand { Hand }
import ./layout { Layout }
import ./score { Score }
import ./shift { Shift }
import ./trunk { WireCount, most_wires }

part world/on_the_map

// "The drum is empty" stays up this long after a drag that found it so.
const warning_ticks = 3 * ticks_a_second

// A visitor who touches nothing for this long has gone.
const patience = 120 * ticks_a_second
const countdown_seconds = 10

// Undo reaches back through this many changes.
const most_changes = 20

// One drag or one press, which gave a trunk another size.
data Change { link: Link, size_before: WireCount }

pub type World {
  seed: Int,
  pub readonly experiment: Experiment,
  pub map: Layout = Layout(1.3),
  pub readonly guide: Guide,
  demonstration: Demonstration? = Demonstration(),
  pub readonly shift: Shift? = none,
  // The score of the shift that has just finished, while it's on show.
  pub readonly card: Score? = none,
  // The fewest calls that were turned away in any finished shift.
  pub readonly best: Int? = none,
  // The visitor's changes of wires that are left to undo, the latest first.
  changes: List<Change> = [],
  // How long it is since the visitor's last touch.
  idle_ticks: Tick = 0,
  // The link that the visitor last chose, and until when its wires are fanned out.
  pub readonly chosen: Link = missing_link,
  open_until: Tick = 0,
  warns_until: Tick = 0,
  hand: Hand = Hand(),
  pub readonly animation: Animation,
}
  // The wait for a touch always runs out, and only a visitor is waited for.
  claim 0 <= @idle_ticks < 120 * ticks_a_second and (@demonstration is none or @idle_ticks == 0)
  // Nothing else, such as a pointer that hovers or leaves, makes the wait longer or shorter.
  claim every method except [step, touch, take_over, start_over, start_shift] {
    @idle_ticks == old @idle_ticks
  }
  // The demonstration never works a shift.
  claim @demonstration is none or (@shift is none and @card is none and @best is none)
  // A shift keeps to its timetable whatever is pressed, and is over before its visitor is given up.
  claim if @shift is some(working) {
    @idle_ticks <= working.time < 90 * ticks_a_second and working.is_on_schedule(@experiment)
  }
  // A shift never uses wire that it doesn't have.
  claim @shift is none or drum.spare(@experiment.yours.network) >= 0
  // Nothing that's pressed in a shift changes its clock, its score, or who will dial.
  claim every method except [step, start_shift, leave_shift, start_over] {
    identical(@shift, old @shift)
      and (@shift is none or experiment.have_same_callers(@experiment, old @experiment))
  }
  // No control cuts anybody off, and nor does leaving a shift.
  claim every method except [step, start_shift, start_over] {
    @experiment.keeps_calls_of(old @experiment)
  }
  // The card stays as it is, and only a shift that's finished changes the best.
  claim every method except [step, start_shift, close_card, start_over] { @card == old @card }
  claim every method except [step, start_over] { @best == old @best }
  claim if @card is some(earned) {
    @shift is none and @best is some(fewest) and fewest <= earned.yours
  }
  // Undo has at most 20 changes, and none of them is the demonstration's.
  claim @changes.size <= 20 and (@demonstration is none or @changes.is_empty())
  // Nothing else is a change, or resizes a trunk behind Undo's back.
  claim every method except [step, add_wires, patch, release, undo, start_shift, start_over] {
    @changes == old @changes and @experiment.yours.has_wires_of((old @experiment).yours)
  }

pub fn World.new(seed: Int) -> World {
  claim result.changes.is_empty()

  running = Experiment(seed)
  World { seed, experiment: running, guide: Guide(running), animation: Animation(running) }
}

pub fn World.start_over(edit self) {
  claim @changes.is_empty()

  self = World(@seed)
}

// Moves the world on by one tick.
pub fn World.step(edit self) {
  spec before = old @experiment
  spec is_abandoned = old @demonstration is none and old @idle_ticks + 1 == 120 * ticks_a_second

  // After 120 seconds without a touch, nothing of the visitor's is left.
  claim if is_abandoned {
    identical(self, World(old @seed)) and @demonstration is not none
  } else {
    @experiment.now == before.now + 1
  }

  // Until then, the controls stay where they're put, apart from a shift's callers.
  claim if old @demonstration is none and not is_abandoned {
    @demonstration is none
      and @idle_ticks == old @idle_ticks + 1
      and @experiment.policy() == before.policy()
      and (old @shift is not none or @experiment.demand == before.demand)
      and @experiment.yours.has_wires_of(before.yours)
  }

  // Until then, neither time nor the end of a shift adds a change or forgets one.
  claim if is_abandoned { @changes.is_empty() } else { @changes == old @changes }

  // A shift counts each tick's calls once. After 90 seconds it leaves a card, and a quiet evening.
  claim if old @shift is some(working) {
    if working.time + 1 < 90 * ticks_a_second {
      @shift is some(later)
        and later.time == working.time + 1
        and later.score.follows(working.score, @experiment)
        and @best == old @best
    } else {
      @card is some(earned)
        and earned.follows(working.score, @experiment)
        and @best == min(earned.yours, (old @best) else earned.yours)
        and @experiment.demand == 27
        and @experiment.news_ends.is_empty()
    }
  }

  claim if old @shift is not none { @experiment.keeps_calls_of(before) }
  claim if old @shift is some(working) {
    next = shift.stepped(working, before)
    identical(@experiment.attempts, next.attempts)
      and (@shift is none or identical(@experiment, next))
  }

  claim if old @shift is none and not is_abandoned {
    @shift is none and @card == old @card and @best == old @best
  }

  // What the guide says is true of this very tick, unless it's a remark under three seconds old.
  claim @guide.keeps_up_with(@experiment)

  if edit @demonstration is some(playing) {
    playing.step(edit @experiment)
  } else if @idle_ticks + 1 < patience {
    @idle_ticks += 1
  } else {
    @start_over()
    return
  }

  if edit @shift is some(working) {
    working.step(edit @experiment)
    if working.is_over() {
      earned = working.score
      (@card, @best) = (earned, min(earned.yours, @best else earned.yours))
      @shift = none
      @experiment.calm_down()
    }
  } else {
    @experiment.step()
  }

  @guide.watch(@experiment, if @shift is none { :whole_remark } else { :topic_only })
  @animate()
}

// ## A shift

pub fn World.start_shift(edit self) {
  claim identical(@experiment, shift.opening()) and drum.spare(@experiment.yours.network) == 24
  claim @shift is some(working) and working.time == 0 and working.score == Score {}
  claim @experiment.policy().allows_detours and @experiment.policy().reserve == 0
  claim every link: Link { @experiment.size_of(link) == 16 }
  claim @changes.is_empty()

  @take_over()
  @experiment = shift.opening()
  (@shift, @card) = (Shift(), none)
  @changes.clear()

  // These go by the experiment's clock, which has begun again.
  @guide = Guide(@experiment)
  (@open_until, @warns_until) = (0, 0)
}

pub fn World.leave_shift(edit self) {
  claim @shift is none and identical(@experiment.yours, (old @experiment).yours)
  claim if old @shift is not none {
    @experiment.demand == 27 and @experiment.news_ends.is_empty()
  }

  if @shift.take() is not none { @experiment.calm_down() }
}

pub fn World.advice(self) -> Advice? { advice.of(@experiment.yours.network, (try @shift).time) }

pub fn World.close_card(edit self) { @card = none }

fn World.is_drum_empty(self) -> Bool {
  @shift is not none and drum.spare(@experiment.yours.network) == 0
}

pub fn World.warns_of_empty_drum(self) -> Bool {
  @experiment.now < @warns_until and @is_drum_empty()
}

// ## The controls

// In a shift, the callers and their news are the timetable's.
pub fn World.set_demand(edit self, demand: Demand) {
  if @shift is none { @experiment.set_demand(demand) }
}

pub fn World.break_news(edit self, town: Exchange) {
  if @shift is none { @experiment.break_news(town) }
}

pub fn World.set_reserve(edit self, reserve: WireCount) { @experiment.set_reserve(reserve) }

pub fn World.allow_detours(edit self, are_allowed: Bool) { @experiment.allow_detours(are_allowed) }

pub fn World.can_add_wire(self, link: Link) -> Bool {
  spec lines = @experiment.yours.network
  spec size = @experiment.size_of(link)
  claim result
    == (size < 24
      and (@shift is none or drum.spare(lines) > 0 or lines.trunks[link].holders[size] is not none))

  if @shift is none { return @experiment.size_of(link) < most_wires }
  drum.supply(@experiment.yours.network, link, 1) == 1
}

// A negative count takes wires out. In a shift, it adds only as many as can be had. Whatever it
// does is one change.
pub fn World.add_wires(edit self, link: Link, count: Int) {
  spec before = (old @experiment).yours.network
  spec asked = max(0, min(before.trunks[link].size + count, 24))
  claim @experiment.size_of(link) == asked
    or (@shift is not none
      and before.trunks[link].size <= @experiment.size_of(link) < asked
      and not @can_add_wire(link))
  claim @is_at_most_one_change_from(old self)

  size_before = @experiment.size_of(link)
  is_rationed = @shift is not none and count > 0
  granted = if is_rationed { drum.supply(@experiment.yours.network, link, count) } else { count }
  @experiment.add_wires(link, granted)
  proof drum.follows_resizing(before, @experiment.yours.network, link)
  if @experiment.size_of(link) == size_before { return }

  // The demonstration mustn't patch a trunk between a change and its undoing.
  @demonstration = none
  @changes.insert(0, Change { link, size_before })
  @changes.truncate(most_changes)
}

// ## Undo

// The size that a trunk would have after this many presses of Undo.
spec fn World.size_after_undoing(self, presses: Int, link: Link) -> Int {
  @changes[..presses].last_where(change => change.link == link)?.size_before
    else @experiment.size_of(link)
}

// If any trunk's size differs, one press goes back to the earlier sizes, and each further press
// does what the one before it would have done. Otherwise Undo has just what it had.
spec fn World.is_at_most_one_change_from(self, earlier: World) -> Bool {
  if @experiment.yours.has_wires_of(earlier.experiment.yours) {
    @changes == earlier.changes
  } else {
    @changes.size == min(earlier.changes.size + 1, 20) and every presses in 0..@changes.size {
      every link: Link {
        @size_after_undoing(presses + 1, link) == earlier.size_after_undoing(presses, link)
      }
    }
  }
}

// In a shift, a wire that was taken out may have been laid elsewhere, and have a call to finish
// there. Then the change has to wait, since the drum can't go below 0.
pub fn World.can_undo(self) -> Bool {
  spec lines = @experiment.yours.network
  claim result
    == (@changes.first() is some(change)
      and (@shift is none
        or change.size_before <= lines.trunks[change.link].size
        or drum.cost(lines.trunks[change.link], change.size_before - lines.trunks[change.link].size)
          <= drum.spare(lines)))

  latest = @changes.first() else return false
  wanted = latest.size_before - @experiment.size_of(latest.link)
  @shift is none or drum.supply(@experiment.yours.network, latest.link, wanted) >= wanted
}

pub fn World.undo(edit self) {
  spec before = old self

  // It takes back all of the latest change or does nothing, and resizes no other trunk.
  claim if before.can_undo() {
    latest = before.changes[0]
    @changes == before.changes[1..] and @chosen == latest.link and every link: Link {
      @experiment.size_of(link)
        == if link == latest.link { latest.size_before } else { before.experiment.size_of(link) }
    }
  } else {
    identical(self, before)
  }

  // Pressing on leads back through the very sizes that the trunks had.
  claim if before.can_undo() {
    every presses in 0..=@changes.size {
      every link: Link {
        @size_after_undoing(presses, link) == before.size_after_undoing(presses + 1, link)
      }
    }
  }

  // It alters no other control, and turns back neither the clock nor a figure.
  claim @experiment.policy() == before.experiment.policy()
  claim experiment.have_same_callers(@experiment, before.experiment)
  claim identical(@experiment.yours.tally, before.experiment.yours.tally)
    and identical(@experiment.generous.tally, before.experiment.generous.tally)
    and identical(@experiment.direct_only.tally, before.experiment.direct_only.tally)

  if not @can_undo() { return }
  Change { link, size_before } = @changes.remove(0)
  @experiment.add_wires(link, size_before - @experiment.size_of(link))
  proof drum.follows_resizing(before.experiment.yours.network, @experiment.yours.network, link)
  @show_resized(link)
}

// ## The visitor's hand

pub fn World.is_demonstrating(self) -> Bool { @demonstration is not none }

pub fn World.take_over(edit self) {
  claim @demonstration is none and @idle_ticks == 0

  @demonstration = none
  @touch()
}

// Somebody is still there. That alone doesn't stop the demonstration.
pub fn World.touch(edit self) {
  claim identical(self, World { ..old self, idle_ticks: 0 })

  @idle_ticks = 0
}

// How many seconds are left before it starts over, once that's near.
pub fn World.countdown(self) -> Int? {
  spec ticks_left = 120 * ticks_a_second - @idle_ticks
  claim (result is not none) == (@demonstration is none and ticks_left <= 10 * ticks_a_second)
  claim if result is some(seconds) {
    (seconds - 1) * ticks_a_second < ticks_left <= seconds * ticks_a_second
  }

  left = (patience - @idle_ticks).ceil_div(ticks_a_second)
  if left <= countdown_seconds { left } else { none }
}

fn World.patch(edit self, link: Link) {
  claim @is_at_most_one_change_from(old self)

  if @is_drum_empty() and not @can_add_wire(link) {
    @warns_until = @experiment.now + warning_ticks
    return
  }

  @add_wires(link, @experiment.patch_size(link))
  @show_resized(link)
}
