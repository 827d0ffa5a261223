// One of the experiment's networks, with its count of the calls that it has turned away.
import ./callers { Attempt, are_in_order }
import ./clock { Tick, ticks_a_second }
import ./exchanges { Link }
import ./network { Network, Policy }
import ./tally { Tally }
import ./trunk { CallId }

pub type Trial { pub network: Network, pub readonly tally: Tally }

pub fn Trial.new(policy: Policy) -> Trial { Trial { network: Network(policy), tally: Tally() } }

pub spec fn Trial.has_wires_of(self, other: Trial) -> Bool {
  every link: Link {
    @network.trunks[link].size == other.network.trunks[link].size
  }
}

pub spec fn Trial.has_no_more_laid_than(self, other: Trial) -> Bool {
  every link: Link {
    @network.trunks[link].laid_count() <= other.network.trunks[link].laid_count()
  }
}

// Whether each call that's up is one of these, and joins the exchanges that its caller asked for.
pub spec fn Trial.carries_only(self, attempts: [Attempt]) -> Bool {
  every id, call in @network.calls {
    any attempt in attempts {
      attempt.id == id and attempt.from == call.from and attempt.to == call.to
    }
  }
}

// Whether this call is up, or else has no way through.
pub spec fn Trial.has_answered(self, attempt: Attempt) -> Bool {
  @network.calls.has(attempt.id) or not @network.has_way_through(attempt.from, attempt.to)
}

spec fn has_id(attempts: [Attempt], id: CallId) -> Bool {
  any attempt in attempts { attempt.id == id }
}

spec fn is_over(attempts: [Attempt], id: CallId, now: Tick) -> Bool {
  any attempt in attempts { attempt.id == id and attempt.ends <= now }
}

// Ends the earlier calls whose time is over, and then offers those that have just been dialed.
pub fn Trial.step(edit self, now: Tick, earlier: [Attempt], dialed: [Attempt]) {
  proved require are_in_order(dialed)
  proved require every attempt in dialed { not @network.calls.has(attempt.id) }
  spec before = old self
  claim @network.policy == before.network.policy and @has_wires_of(before)
  claim @has_no_more_laid_than(before)

  // Apart from the new calls, all that changes is that those whose time is over are gone.
  claim every id: CallId {
    if not has_id(dialed, id) {
      @network.calls.get(id)
        == if is_over(earlier, id, now) { none } else { before.network.calls.get(id) }
    }
  }

  claim every attempt in dialed { @has_answered(attempt) }
  claim every attempt in dialed {
    if @network.calls.get(attempt.id) is some(call) {
      call.from == attempt.from and call.to == attempt.to
    }
  }

  for attempt in earlier {
    if attempt.ends <= now { @network.hang_up(attempt.id) }
  }

  for at, attempt in dialed {
    invariant every k in 0..at { @has_answered(dialed[k]) }
    invariant every k in at..dialed.size { not @network.calls.has(dialed[k].id) }

    @tally.record(@network.connect(attempt.id, attempt.from, attempt.to))
  }

  if now % ticks_a_second == 0 { @tally.end_second() }
}
