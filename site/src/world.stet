// The experiment as it's laid out on the map, and what a visitor's hand does to it.
import shading { Vec2, smoothstep }
import ./advice { Advice }
import ./animation { Animation }
import ./bundle { Bundle }
import ./callers { Demand }
import ./clock { Tick, ticks_a_second }
import ./demonstration { Demonstration }
import ./drum
import ./exchanges { Exchange, Link, link_count }
import ./experiment { Experiment, missing_link, standard_size }
import ./guide { Guide }
import ./hand { Hand }
import ./history { Change, History }
import ./layout { Layout }
import ./score { Score }
import ./shift { Shift }
import ./trunk { WireCount, most_wires }

part world/on_the_map, world/wires

// A visitor who touches nothing for this long has gone.
const patience = 120 * ticks_a_second
const countdown_seconds = 10

pub type World {
  seed: Int,
  pub readonly experiment: Experiment,
  pub map: Layout = Layout(1.3),
  pub readonly guide: Guide,
  demonstration: Demonstration? = Demonstration(),
  pub readonly shift: Shift? = none,
  // The score of the shift that has just finished, while it's on show.
  pub readonly card: Score? = none,
  // The fewest calls that were turned away in any finished shift.
  pub readonly best: Int? = none,
  history: History = History(),
  // How long it is since the visitor's last touch.
  idle_ticks: Tick = 0,
  // The link that the visitor last chose, and until when its wires are fanned out.
  pub readonly chosen: Link = missing_link,
  open_until: Tick = 0,
  warns_until: Tick = 0,
  hand: Hand = Hand(),
  pub readonly animation: Animation,
}
  // The wait for a touch always runs out, and only a visitor is waited for.
  claim 0 <= @idle_ticks < 120 * ticks_a_second and (@demonstration is none or @idle_ticks == 0)
  // Nothing else, such as a pointer that hovers or leaves, makes the wait longer or shorter.
  claim every method except [step, touch, take_over, start_over, start_shift] {
    @idle_ticks == old @idle_ticks
  }
  // The demonstration never works a shift.
  claim @demonstration is none or (@shift is none and @card is none and @best is none)
  // A shift keeps to its timetable whatever is pressed, and is over before its visitor is given up.
  claim if @shift is some(working) {
    @idle_ticks <= working.time < 90 * ticks_a_second and working.is_on_schedule(@experiment)
  }
  // A shift never uses wire that it doesn't have.
  claim @shift is none or drum.spare(@experiment.yours.network) >= 0
  // Nothing that's pressed in a shift changes its clock, its score, or who will dial.
  claim every method except [step, start_shift, leave_shift, start_over] {
    identical(@shift, old @shift)
      and (@shift is none or experiment.have_same_callers(@experiment, old @experiment))
  }
  // No control cuts anybody off, and nor does leaving a shift.
  claim every method except [step, start_shift, start_over] {
    @experiment.keeps_calls_of(old @experiment)
  }
  // The card stays as it is, and only a shift that's finished changes the best.
  claim every method except [step, start_shift, close_card, start_over] { @card == old @card }
  claim every method except [step, start_over] { @best == old @best }
  claim if @card is some(earned) {
    @shift is none and @best is some(fewest) and fewest <= earned.yours
  }
  // None of Undo's changes is the demonstration's.
  claim @demonstration is none or @history.changes.is_empty()
  // Nothing else is a change, or resizes a trunk behind Undo's back.
  claim every method except [step, add_wires, patch, release, undo, start_shift, start_over] {
    @history.changes == old @history.changes
      and @experiment.yours.has_wires_of((old @experiment).yours)
  }

pub fn World.new(seed: Int) -> World {
  claim result.history.changes.is_empty()

  running = Experiment(seed)
  World { seed, experiment: running, guide: Guide(running), animation: Animation(running) }
}

pub fn World.start_over(edit self) {
  claim @history.changes.is_empty()

  self = World(@seed)
}

// Moves the world on by one tick.
pub fn World.step(edit self) {
  spec before = old @experiment
  spec is_abandoned = old @demonstration is none and old @idle_ticks + 1 == 120 * ticks_a_second

  // After 120 seconds without a touch, nothing of the visitor's is left.
  claim if is_abandoned {
    identical(self, World(old @seed)) and @demonstration is not none
  } else {
    @experiment.now == before.now + 1
  }

  // Until then, the controls stay where they're put, apart from a shift's callers.
  claim if old @demonstration is none and not is_abandoned {
    @demonstration is none
      and @idle_ticks == old @idle_ticks + 1
      and @experiment.policy() == before.policy()
      and (old @shift is not none or @experiment.demand == before.demand)
      and @experiment.yours.has_wires_of(before.yours)
  }

  // Until then, neither time nor the end of a shift adds a change or forgets one.
  claim if is_abandoned {
    @history.changes.is_empty()
  } else {
    @history.changes == old @history.changes
  }

  // A shift counts each tick's calls once. After 90 seconds it leaves a card, and a quiet evening.
  claim if old @shift is some(working) {
    if working.time + 1 < 90 * ticks_a_second {
      @shift is some(later)
        and later.time == working.time + 1
        and later.score.follows(working.score, @experiment)
        and @best == old @best
    } else {
      @card is some(earned)
        and earned.follows(working.score, @experiment)
        and @best == min(earned.yours, (old @best) else earned.yours)
        and @experiment.demand == 27
        and @experiment.news_ends.is_empty()
    }
  }

  claim if old @shift is not none { @experiment.keeps_calls_of(before) }
  claim if old @shift is some(working) {
    next = shift.stepped(working, before)
    identical(@experiment.attempts, next.attempts)
      and (@shift is none or identical(@experiment, next))
  }

  claim if old @shift is none and not is_abandoned {
    @shift is none and @card == old @card and @best == old @best
  }

  // What the guide says is true of this very tick, unless it's a remark under three seconds old.
  claim @guide.keeps_up_with(@experiment)

  if edit @demonstration is some(playing) {
    playing.step(edit @experiment)
  } else if @idle_ticks + 1 < patience {
    @idle_ticks += 1
  } else {
    @start_over()
    return
  }

  if edit @shift is some(working) {
    working.step(edit @experiment)
    if working.is_over() {
      earned = working.score
      (@card, @best) = (earned, min(earned.yours, @best else earned.yours))
      @shift = none
      @experiment.calm_down()
    }
  } else {
    @experiment.step()
  }

  @guide.watch(@experiment, if @shift is none { :whole_remark } else { :topic_only })
  @animate()
}

// ## A shift

pub fn World.start_shift(edit self) {
  claim identical(@experiment, shift.opening()) and drum.spare(@experiment.yours.network) == 24
  claim @shift is some(working) and working.time == 0 and working.score == Score {}
  claim @experiment.policy().allows_detours and @experiment.policy().reserve == 0
  claim every link: Link { @experiment.size_of(link) == 16 }
  claim @history.changes.is_empty()

  @take_over()
  @experiment = shift.opening()
  (@shift, @card) = (Shift(), none)
  @history = History()

  // These go by the experiment's clock, which has begun again.
  @guide = Guide(@experiment)
  (@open_until, @warns_until) = (0, 0)
}

pub fn World.leave_shift(edit self) {
  claim @shift is none and identical(@experiment.yours, (old @experiment).yours)
  claim if old @shift is not none {
    @experiment.demand == 27 and @experiment.news_ends.is_empty()
  }

  if @shift.take() is not none { @experiment.calm_down() }
}

pub fn World.advice(self) -> Advice? { advice.of(@experiment.yours.network, (try @shift).time) }

pub fn World.close_card(edit self) { @card = none }

// ## The controls

// In a shift, the callers and their news are the timetable's.
pub fn World.set_demand(edit self, demand: Demand) {
  if @shift is none { @experiment.set_demand(demand) }
}

pub fn World.break_news(edit self, town: Exchange) {
  if @shift is none { @experiment.break_news(town) }
}

pub fn World.set_reserve(edit self, reserve: WireCount) { @experiment.set_reserve(reserve) }

pub fn World.allow_detours(edit self, are_allowed: Bool) { @experiment.allow_detours(are_allowed) }

// ## The visitor's hand

pub fn World.is_demonstrating(self) -> Bool { @demonstration is not none }

pub fn World.take_over(edit self) {
  claim @demonstration is none and @idle_ticks == 0

  @demonstration = none
  @touch()
}

// Somebody is still there. That alone doesn't stop the demonstration.
pub fn World.touch(edit self) {
  claim identical(self, World { ..old self, idle_ticks: 0 })

  @idle_ticks = 0
}

// How many seconds are left before it starts over, once that's near.
pub fn World.countdown(self) -> Int? {
  spec ticks_left = 120 * ticks_a_second - @idle_ticks
  claim (result is not none) == (@demonstration is none and ticks_left <= 10 * ticks_a_second)
  claim if result is some(seconds) {
    (seconds - 1) * ticks_a_second < ticks_left <= seconds * ticks_a_second
  }

  left = (patience - @idle_ticks).ceil_div(ticks_a_second)
  if left <= countdown_seconds { left } else { none }
}
