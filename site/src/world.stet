// The whole exhibit, as the page holds it. The page changes it only through these methods and those
// of the parts in world/, so that's where the rules about a visit are claimed.
import shading { Vec2, smoothstep }
import ./advice { Advice }
import ./animation { Animation }
import ./attendance { Attendance }
import ./bundle { Bundle }
import ./callers { Demand }
import ./clock { Tick, ticks_a_second }
import ./drum
import ./exchanges { Exchange, Link, link_count }
import ./experiment { Experiment, missing_link, standard_size }
import ./guide { Guide }
import ./hand { Hand }
import ./history { Change, History }
import ./layout { Layout }
import ./results { Results }
import ./score { Score }
import ./shift { Shift }
import ./trunk { WireCount, most_wires }

part world/on_the_map, world/shifts, world/visitors, world/wires

pub type World {
  seed: Int,
  pub readonly experiment: Experiment,
  pub readonly guide: Guide,
  pub readonly attendance: Attendance = Attendance(),
  pub readonly shift: Shift? = none,
  pub readonly results: Results = Results(),
  history: History = History(),
  // Until when a drag that found the drum empty is warned of.
  warns_until: Tick = 0,
  pub map: Layout = Layout(1.3),
  hand: Hand = Hand(),
  // The link that the visitor last chose, and until when its wires are fanned out.
  pub readonly chosen: Link = missing_link,
  open_until: Tick = 0,
  pub readonly animation: Animation,
}
  // Nothing else, such as a pointer that hovers or leaves, makes the wait longer or shorter.
  claim every method except [step, touch, take_over, start_over, start_shift] {
    @attendance.idle_ticks == old @attendance.idle_ticks
  }
  // The demonstration never works a shift.
  claim @attendance.demonstration is none
    or (@shift is none and @results.card is none and @results.best is none)
  // A shift keeps to its timetable whatever is pressed, and is over before its visitor is given up.
  claim if @shift is some(working) {
    @attendance.idle_ticks <= working.time < 90 * ticks_a_second
      and working.is_on_schedule(@experiment)
  }
  // A shift never uses wire that it doesn't have.
  claim @shift is none or drum.spare(@experiment.yours.network) >= 0
  // Nothing that's pressed in a shift changes its clock, its score, or who will dial.
  claim every method except [step, start_shift, leave_shift, start_over] {
    identical(@shift, old @shift)
      and (@shift is none or experiment.have_same_callers(@experiment, old @experiment))
  }
  // No control cuts anybody off, and nor does leaving a shift.
  claim every method except [step, start_shift, start_over] {
    @experiment.keeps_calls_of(old @experiment)
  }
  // The card stays as it is, and only a shift that's finished changes the best.
  claim every method except [step, start_shift, close_card, start_over] {
    @results.card == old @results.card
  }
  claim every method except [step, start_over] { @results.best == old @results.best }
  claim @results.card is none or @shift is none
  // None of Undo's changes is the demonstration's.
  claim @attendance.demonstration is none or @history.changes.is_empty()
  // Nothing else is a change, or resizes a trunk behind Undo's back.
  claim every method except [step, add_wires, patch, release, undo, start_shift, start_over] {
    @history.changes == old @history.changes
      and @experiment.yours.has_wires_of((old @experiment).yours)
  }

pub fn World.new(seed: Int) -> World {
  claim result.history.changes.is_empty()

  running = Experiment(seed)
  World { seed, experiment: running, guide: Guide(running), animation: Animation(running) }
}

// Moves the world on by one tick. The parts in world/ spell out what each of these claims says.
pub fn World.step(edit self) {
  claim @has_started_over_if_due(old self)
  claim @has_left_controls_alone(old self)
  claim @has_kept_changes(old self)
  claim @has_scored_any_shift(old self)
  claim @has_kept_to_the_shifts_calls(old self)
  claim old @shift is none or @experiment.keeps_calls_of(old @experiment)
  claim @has_kept_results(old self)
  claim @guide.keeps_up_with(@experiment)

  if @attendance.is_running_out() {
    @start_over()
    return
  }

  @attendance.step(edit @experiment)
  if edit @shift is some(working) {
    working.step(edit @experiment)
    if working.is_over() {
      @results.record(working.score)
      @shift = none
      @experiment.calm_down()
    }
  } else {
    @experiment.step()
  }

  @guide.watch(@experiment, if @shift is none { :whole_remark } else { :topic_only })
  @animate()
}

// ## The controls

// In a shift, the callers and their news are the timetable's.
pub fn World.set_demand(edit self, demand: Demand) {
  if @shift is none { @experiment.set_demand(demand) }
}

pub fn World.break_news(edit self, town: Exchange) {
  if @shift is none { @experiment.break_news(town) }
}

pub fn World.set_reserve(edit self, reserve: WireCount) { @experiment.set_reserve(reserve) }

pub fn World.allow_detours(edit self, are_allowed: Bool) { @experiment.allow_detours(are_allowed) }
