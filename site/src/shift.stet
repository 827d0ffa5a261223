// A shift is a game: the evening's callers are set, and the wires and routing are the visitor's.
import ./callers
import ./clock { Tick, ticks_a_second }
import ./drum
import ./evening
import ./exchanges { Exchange }
import ./experiment { Experiment }
import ./score { Score }

// Every shift has this seed, so that scores can be compared.
const seed = 1

pub type Shift { pub readonly time: Tick = 0, pub readonly score: Score = Score {} }

pub fn Shift.new() -> Shift { Shift {} }

// The networks and the callers that every shift begins with.
pub fn opening() -> Experiment { Experiment(seed, unwired: none) }

// Whether the callers are doing what the timetable says.
pub spec fn Shift.is_on_schedule(self, running: Experiment) -> Bool {
  running.demand == (if @time < 45 * ticks_a_second { 27 } else { 43 }) and every town: Exchange {
    running.news_ends.get(town)
      == if town == 3 and 15 * ticks_a_second <= @time < 60 * ticks_a_second {
        some(running.now - @time + 60 * ticks_a_second)
      } else {
        none
      }
  }
}

// Moves the shift and its experiment on by one tick.
pub fn Shift.step(edit self, edit running: Experiment) {
  proved require @is_on_schedule(running)
  claim @is_on_schedule(running) and @time == old @time + 1 and running.now == old running.now + 1
  claim @score.follows(old @score, running)
  claim drum.spare(running.yours.network) >= drum.spare((old running).yours.network)
  claim running.keeps_calls_of(old running)
  claim running.policy() == (old running).policy()
    and running.yours.has_wires_of((old running).yours)

  running.step()
  @score.add_tick(running)
  @time += 1
  running.set_demand(evening.demand_at(@time))
  if @time == evening.news_starts {
    running.break_news(evening.harbor, ticks: evening.news_ends - evening.news_starts)
  }
}

pub fn Shift.is_over(self) -> Bool { @time >= evening.length }

pub fn Shift.seconds_left(self) -> Int { (evening.length - @time).ceil_div(ticks_a_second) }

// The experiment as it will be after the shift's next tick. This is only for claims.
pub fn stepped(working: Shift, take running: Experiment) -> Experiment {
  proved require working.is_on_schedule(running)

  var later = copy working
  later.step(edit running)
  running
}

// Who dials next depends on nothing that the visitor controls. All shifts open alike, so they all
// have the very same calls. This is only here to be proved.
pub fn shifts_keep_the_same_calls(
  edit one: Shift,
  edit a: Experiment,
  edit other: Shift,
  edit b: Experiment,
) {
  proved require one.is_on_schedule(a) and other.is_on_schedule(b)
  proved require one.time == other.time and experiment.have_same_callers(a, b)
  claim experiment.have_same_callers(a, b)

  one.step(edit a)
  other.step(edit b)
}
