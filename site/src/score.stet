// How many calls were dialed in a shift, and how many of those each network turned away.
import ./experiment { Contender, Experiment }
import ./trial { Trial }

pub data Score { dialed: Int = 0, yours: Int = 0, generous: Int = 0, direct_only: Int = 0 }

pub type Stars = Int where 0 <= it <= 3

// The last star takes turning away less than this share.
pub const target_percent = 10

spec fn refusals(running: Experiment, trial: Trial) -> Int {
  running.attempts.count(
    call => call.starts == running.now and not trial.network.calls.has(call.id)
  )
}

// Whether this is `earlier` and the calls of the experiment's latest tick, each counted once.
pub spec fn Score.follows(self, earlier: Score, running: Experiment) -> Bool {
  @dialed == earlier.dialed + running.attempts.count(call => call.starts == running.now)
    and @yours == earlier.yours + refusals(running, running.yours)
    and @generous == earlier.generous + refusals(running, running.generous)
    and @direct_only == earlier.direct_only + refusals(running, running.direct_only)
}

// Adds the calls that have just been dialed.
pub fn Score.add_tick(edit self, running: Experiment) {
  claim @follows(old self, running)

  dialed = running.attempts.filter(call => call.starts == running.now)
  @dialed += dialed.size
  @yours += dialed.count(call => not running.yours.network.calls.has(call.id))
  @generous += dialed.count(call => not running.generous.network.calls.has(call.id))
  @direct_only += dialed.count(call => not running.direct_only.network.calls.has(call.id))
}

pub fn Score.turned_away(self, who: Contender) -> Int {
  match who {
    :yours => @yours
    :generous => @generous
    :direct_only => @direct_only
  }
}

pub fn Score.stars(self) -> Stars {
  spec beats_both = @yours < @generous and @yours < @direct_only
  claim (result >= 1) == (@yours < @generous)
  claim (result >= 2) == beats_both
  claim (result == 3) == (beats_both and @yours * 10 < @dialed)

  if @yours >= @generous { return 0 }
  if @yours >= @direct_only { return 1 }
  if @yours * 100 >= @dialed * target_percent { 2 } else { 3 }
}

test "a tie isn't fewer, and the share isn't rounded" {
  (yours, generous, direct_only, stars) = each(
    (100, 100, 500, 0),
    (100, 99, 500, 0),
    (100, 101, 100, 1),
    (350, 351, 351, 2),
    (349, 350, 350, 3),
    (0, 0, 0, 0),
  )

  expect Score { dialed: 3500, yours, generous, direct_only }.stars() == stars
}
