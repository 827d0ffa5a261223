// One of the experiment's networks, with its count of the calls that it has turned away.
import ./callers { Attempt }
import ./clock { Tick, ticks_a_second }
import ./exchanges { Link }
import ./network { Network, Policy }
import ./tally { Tally }

pub type Trial { pub network: Network, pub readonly tally: Tally }

pub fn Trial.new(policy: Policy) -> Trial { Trial { network: Network(policy), tally: Tally() } }

pub spec fn Trial.has_wires_of(self, other: Trial) -> Bool {
  every link: Link { @network.trunks[link].size == other.network.trunks[link].size }
}

// Ends the earlier calls whose time is over, and then offers those that have just been dialed.
pub fn Trial.step(edit self, now: Tick, earlier: [Attempt], dialed: [Attempt]) {
  for attempt in earlier {
    if attempt.ends <= now { @network.hang_up(attempt.id) }
  }

  for attempt in dialed { @tally.record(@network.connect(attempt.id, attempt.from, attempt.to)) }
  if now % ticks_a_second == 0 { @tally.end_second() }
}
